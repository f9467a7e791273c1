// Runs with `--lot`.
import server/scenarios { CommandResult, run_command, write_file }
import ../fixtures { block_layout, card_json, modest_budget, page_layout, usual_hybrid }
import ../main { with_tool }
import ./helpers {
  delivery_command, delivery_table, write_approved, write_delivery, write_quiet_card,
}

test "a lot is one table and a tally" with scenarios {
  with_tool(() => {
    write_delivery()
    write_approved("gold.json", usual_hybrid, 400)
    expect run_command(delivery_command) == CommandResult { exit_code: 1, stdout: delivery_table }
  })
}

test "each card in a lot names its first match" with scenarios {
  with_tool(() => {
    (block, page) = (block_layout(1024, 2), page_layout(8192))
    write_quiet_card("x.json", usual_hybrid, 400)
    write_quiet_card("y.json", block, 1000)
    write_quiet_card("z.json", page, 400)
    write_approved("one.json", usual_hybrid, 400)
    write_quiet_card("two.json", block, 100)
    write_approved("three.json", page, 400)
    write_file("four.json", card_json(usual_hybrid))

    approved = "-a one.json -a two.json -a three.json -a four.json"
    expect run_command("x.json y.json z.json {approved} --budget 200 --lot") == CommandResult {
      exit_code: 3,
      stdout: """
        card    verdict    matches   mapping  block    open      quickest  writes
        x.json  SAME       one.json  hybrid   4 MiB    4         0.400 ms  104
        y.json  SAME       two.json  block    1 MiB    2         1.000 ms  104
        z.json  UNDECIDED  -         page     unknown  no limit  0.400 ms  200
        Lot of 3: 2 same, 0 different, 1 undecided, 0 damaged

        """,
    }
  })
}

test "a card that got no writes is unknown throughout its row" with scenarios {
  with_tool(() => {
    expect run_command("hybrid -a hybrid -b 0 --lot").stdout.lines()[1]
      == "hybrid  UNDECIDED  -        unknown  unknown  unknown  unknown   0"
  })
}

test "the table, the report and the exit code give a card the same verdict" with scenarios {
  set_time_limit(120s)
  with_tool(() => {
    write_approved("gold", usual_hybrid, 400)
    write_approved("slow", usual_hybrid, 2000)
    approved = each("-a gold", "-a slow", "-a slow -a page", "-a block -a gold -a hybrid")
    command = "{each("hybrid", "page")} {approved} -b {each(0, 80, modest_budget)}"
    (reported, tabled) = (run_command(command), run_command("{command} --lot"))
    cells = tabled.stdout.lines()[1].words().list()
    expect tabled.exit_code == reported.exit_code
    expect [("SAME", 0), ("DIFFERENT", 1), ("UNDECIDED", 3)].has((cells[1], tabled.exit_code))

    if approved.count("-a") == 1 {
      expect reported.stdout.contains("Compared with {approved[3..]}: {cells[1]}\n")
    } else {
      matched = if cells[2] == "-" { "" } else { " as {cells[2]}" }
      expect reported.stdout.contains("Overall: {cells[1]}{matched}\n")
    }
  })
}

test "a lot that wasn't probed says why, and gives the budget first" with scenarios {
  with_tool(() => {
    (options, need) = each(
      ("--protect 737", "288 MiB that isn't protected"),
      ("--budget 47", "48 writes"),
      ("--protect 737 --budget 47", "48 writes"),
    )

    stdout = """
      card    verdict    matches  mapping  block    open     quickest  writes
      hybrid  UNDECIDED  -        unknown  unknown  unknown  unknown   0
      block   UNDECIDED  -        unknown  unknown  unknown  unknown   0
      Lot of 2: 0 same, 0 different, 2 undecided, 0 damaged
      No card was probed, since probing takes at least {need}.

      """

    expect run_command("hybrid block --approved hybrid --lot {options}")
      == CommandResult { exit_code: 3, stdout }
  })
}

test "a lot gives a reason exactly if its cards got no writes, and it's the report's reason"
    with scenarios {
  with_tool(() => {
    command = "hybrid -a hybrid --protect {each(0, 8, 736, 737, 1023)} -b {each(0, 47, 48, 8000)}"
    table = run_command("{command} --lot").stdout.lines()
    (row, after_tally) = (table[1], table[3..])
    if row.ends_with(" 0") {
      (_, some(reason)) = run_command(command).stdout.trim_end().cut_text("None, since ")
        else panic("the report gives no reason")

      expect after_tally == ["No card was probed, since {reason}"]
    } else {
      expect after_tally.is_empty()
    }
  })
}
