// Runs with `--protect`.
import server/scenarios { CommandResult, read_file, run_command, write_file }
import ../fixtures {
  block_layout, card_json, hybrid_layout, modest_budget, page_layout, usual_hybrid,
}
import ../main { hybrid_report, with_tool }
import ./helpers { write_approved, write_quiet_card }

test "protecting nothing is the same as leaving the option out" with scenarios {
  with_tool(() => {
    expect run_command("hybrid --protect 0") == CommandResult { stdout: hybrid_report }
    expect run_command("hybrid page -v --protect 8 --protect 0") == run_command("hybrid page -v")
  })
}

const pull_warning = "flashprobe: don't pull a card while it's probed, "
  + "since it may rewrite its protected part by itself\n"

// This card arrives with its first block open, and merges it during the second write.
test "a run with a protected part warns that a card isn't safe to pull" with scenarios {
  with_tool(() => {
    write_file("a.json", card_json(usual_hybrid, seed: 12))
    result = run_command("a.json --protect 8")
    expect result.exit_code == 0 and result.stderr == pull_warning
    expect result.stdout.starts_with("""
      Card a.json
        mapping style     hybrid
        block size        4 MiB
        open-block limit  4
        writes            104 of a budget of 8000
        contents          as they were (83 pages read back)
        protected         the first 8 MiB

      Evidence (slow is over 0.804 ms)
      """)
  })
}

test "a lot is warned of once, even in the least room" with scenarios {
  with_tool(() => {
    write_file("a.json", card_json(usual_hybrid))
    write_file("b.json", card_json(usual_hybrid, seed: 12))
    stdout = """
      card    verdict  matches  mapping  block  open  quickest  writes
      a.json  SAME     a.json   hybrid   4 MiB  4     0.407 ms  378
      b.json  SAME     a.json   hybrid   4 MiB  4     0.402 ms  285
      Lot of 2: 2 same, 0 different, 0 undecided, 0 damaged

      """

    expect run_command("a.json b.json --approved a.json --lot --protect 736")
      == CommandResult { stdout, stderr: pull_warning }
  })
}

test "a run warns exactly if it writes to a card that has a protected part" with scenarios {
  with_tool(() => {
    mib = each(0, 1, 736, 737)
    command = "hybrid block --protect {mib} --budget {each(0, 47, 48)}"
    is_written = not run_command(command).stdout.contains(" 0 of a budget")
    result = run_command("{command} {each("", "-v", "-a hybrid --lot", "--save gold")}")
    expect result.stderr == if mib > 0 and is_written { pull_warning } else { "" }
  })
}

test "a run that's refused doesn't warn" with scenarios {
  with_tool(() => {
    mistake = each("odd", "missing", "-a page -a odd", "--save page", "--lot", "--budget -1")
    result = run_command("hybrid --protect 8 {mistake}")
    expect result.exit_code == 2 and result.stdout == "" and not result.stderr.contains("pull")
  })
}

test "only a whole number of MiB up to 1023 can be protected" with scenarios {
  with_tool(() => {
    result =
      run_command("hybrid --protect {each("1024", "1.5", "-1", "8M", "1e2", "9".repeat(20), "")}")
    expect result.exit_code == 2 and result.stdout == "" and result.stderr.contains("--protect")
  })
}

test "the listing counts pages from the start of the card, and has no protected one"
    with scenarios {
  with_tool(() => {
    (mib, first_page) = each((8, 3072), (48, 3072), (49, 6144), (736, 47_616))
    result = run_command("{each("hybrid", "page")} --protect {mib} --verbose")
    expect result.exit_code == 0
    expect result.stdout.contains("read back)\n  protected         the first {mib} MiB\n\n")

    (_, some(listing)) = result.stdout.cut_text("Every write\n") else panic("there's no listing")
    pages = listing.lines()[1..].map(line => line.words().get(1)?.to_int() else panic("no page"))
    expect pages[0] == first_page and pages.all(page => page >= 64 * mib)
  })
}

fn unprobed_summary(name: Str, budget: Int, protected_mib: Int) -> Text {
  """
    Card {name}
      mapping style     unknown (could be block, hybrid or page)
      block size        unknown (could be 128 KiB to 16 MiB)
      open-block limit  unknown (could be 1 to 16 or no limit)
      writes            0 of a budget of {budget}
      contents          as they were (0 pages read back)
      protected         the first {protected_mib} MiB


    """
}

const too_few_writes = "Evidence\n  None, since probing takes at least 48 writes.\n"

test "the last --protect counts, and is shown even for cards that got no writes" with scenarios {
  with_tool(() => {
    write_quiet_card("s1.json", page_layout(128), 500)
    write_quiet_card("s2.json", page_layout(128), 450, seed: 7)
    reports = ["s1.json", "s2.json"].map(name => unprobed_summary(name, 47, 64) + too_few_writes)
    stdout = reports.join("\n") + "\nNo baseline saved: a property is unknown\n"
    expect run_command("s1.json s2.json --protect 4 --protect 64 --budget 47 --save gold.json")
      == CommandResult { exit_code: 3, stdout }
  })
}

test "the protected part is shown before any comparison" with scenarios {
  with_tool(() => {
    mib = each(16, 1023)
    comparison = """
      Compared with hybrid: UNDECIDED
        mapping style     can't tell whether it's hybrid
        block size        can't tell whether it's 4 MiB
        open-block limit  can't tell whether it's 4


      """

    stdout = unprobed_summary("hybrid", 0, mib) + comparison + too_few_writes
    expect run_command("hybrid --protect {mib} --budget 0 --approved hybrid")
      == CommandResult { exit_code: 3, stdout }
  })
}

test "a card with too little left to probe is undecided, and the report says why" with scenarios {
  with_tool(() => {
    (mib, budget) = (each(737, 1023), each(48, modest_budget))
    stdout = unprobed_summary("hybrid", budget, mib)
      + "Evidence\n  None, since probing takes at least 288 MiB that isn't protected.\n"

    expect run_command("hybrid --protect {mib} -b {budget}")
      == CommandResult { exit_code: 3, stdout }
    expect run_command("hybrid --protect {mib} -a page --lot").exit_code == 3
    expect run_command("hybrid --protect {mib} --save gold").exit_code == 3
    expect read_file("gold") is none
  })
}

test "a baseline doesn't depend on what was protected" with scenarios {
  with_tool(() => {
    write_quiet_card("card", usual_hybrid, 400)
    expect run_command("card --save whole").exit_code == 0
    expect run_command("card --save protected --protect {each(8, 736)}").exit_code == 0
    expect read_file("protected") == read_file("whole")
  })
}

test "a lot of page-mapped cards can be protected" with scenarios {
  with_tool(() => {
    write_quiet_card("p.json", page_layout(256), 400)
    write_quiet_card("q.json", page_layout(2048), 400, seed: 5)
    write_file("gold.json", card_json(page_layout(256)))
    stdout = """
      card    verdict    matches    mapping  block    open      quickest  writes
      p.json  SAME       gold.json  page     256 KiB  no limit  0.400 ms  166
      q.json  DIFFERENT  -          page     unknown  no limit  0.400 ms  200
      Lot of 2: 1 same, 1 different, 0 undecided, 0 damaged

      """

    expect run_command("p.json q.json --protect 8 --budget 200 --approved gold.json --lot")
      == CommandResult { exit_code: 1, stdout, stderr: pull_warning }
  })
}

test "a protected part that ends inside a block doesn't move the edges" with scenarios {
  with_tool(() => {
    write_quiet_card("a.json", usual_hybrid, 400)
    write_quiet_card("b.json", hybrid_layout(6144, 2), 400, seed: 2)
    write_quiet_card("c.json", block_layout(192, 1), 400, seed: 3)
    write_approved("gold.json", usual_hybrid, 400)
    stdout = """
      card    verdict    matches    mapping  block    open  quickest  writes
      a.json  SAME       gold.json  hybrid   4 MiB    4     0.400 ms  104
      b.json  DIFFERENT  -          hybrid   6 MiB    2     0.400 ms  104
      c.json  DIFFERENT  -          block    192 KiB  1     0.400 ms  104
      Lot of 3: 1 same, 2 different, 0 undecided, 0 damaged

      """

    expect run_command("a.json b.json c.json --approved gold.json --lot --protect 1")
      == CommandResult { exit_code: 1, stdout, stderr: pull_warning }
  })
}

test "a protected part that's longer than the first region doesn't move the edges" with scenarios {
  with_tool(() => {
    write_quiet_card("a.json", block_layout(12_288, 8), 400, seed: 1)
    write_quiet_card("b.json", hybrid_layout(16_384, 11), 500, seed: 2)
    write_quiet_card("c.json", page_layout(384), 400, seed: 3)
    write_file("gold.json", card_json(block_layout(12_288, 8)))
    stdout = """
      card    verdict    matches    mapping  block    open      quickest  writes
      a.json  SAME       gold.json  block    12 MiB   8         0.400 ms  103
      b.json  DIFFERENT  -          hybrid   16 MiB   11        0.500 ms  92
      c.json  DIFFERENT  -          page     384 KiB  no limit  0.400 ms  243
      Lot of 3: 1 same, 2 different, 0 undecided, 0 damaged

      """

    expect run_command("a.json b.json c.json --approved gold.json --lot --protect 50")
      == CommandResult { exit_code: 1, stdout, stderr: pull_warning }
  })
}
