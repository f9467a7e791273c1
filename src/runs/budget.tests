// Runs with a small `--budget`, and with the default one.
import server/scenarios { CommandResult, run_command, write_file }
import ../fixtures { ProtectedMibWithRoom, card_json, modest_budget, page_layout, usual_hybrid }
import ../layout { Layout }
import ../main { hybrid_report, with_tool }

test "a small budget leaves some properties unknown" with scenarios {
  with_tool(() => {
    result = run_command("hybrid --budget 80")
    expect result.exit_code == 3
    expect result.stdout.starts_with("""
      Card hybrid
        mapping style     hybrid
        block size        unknown (could be 4 MiB, 8 MiB, 12 MiB or 16 MiB)
        open-block limit  unknown (could be 1 to 16)
        writes            80 of a budget of 80
      """)
  })
}

test "a budget that couldn't show anything isn't spent" with scenarios {
  with_tool(() => {
    result = run_command("hybrid -b 47")
    expect result.exit_code == 3 and result.stdout.contains("0 of a budget of 47")
    expect result.stdout.ends_with("None, since probing takes at least 48 writes.\n")
  })
}

test "each card has its own budget, and the worst decides the exit code" with scenarios {
  with_tool(() => {
    result = run_command("page hybrid -b 150")
    expect result.exit_code == 3 and result.stdout.starts_with("Card page\n")
    expect result.stdout.ends_with("\n\n" + hybrid_report.replace("8000", "150"))
  })
}

test "the cards that take the most writes pass with the default budget" with scenarios {
  with_tool(() => {
    write_file("six.json", card_json(page_layout(6144)))
    write_file("eight.json", card_json(page_layout(8192), seed: 961))
    write_file("h.json", card_json(usual_hybrid))
    stdout = """
      card        verdict  matches     mapping  block  open      quickest  writes
      six.json    SAME     six.json    page     6 MiB  no limit  0.400 ms  3791
      eight.json  SAME     eight.json  page     8 MiB  no limit  0.400 ms  6155
      h.json      SAME     h.json      hybrid   4 MiB  4         0.407 ms  110
      Lot of 3: 3 same, 0 different, 0 undecided, 0 damaged

      """

    expect run_command("six.json eight.json h.json -a six.json -a eight.json -a h.json --lot")
      == CommandResult { stdout }
  })
}

test "a card that needs more than its budget gets just that, and is undecided" with scenarios {
  with_tool(() => {
    (contents, options, writes) = each(
      (card_json(page_layout(6144)), "--budget {modest_budget}", modest_budget),
      (card_json(page_layout(8192), timing: `"stall_percent": 50`), "", 8000),
    )

    write_file("card", contents)
    stdout = """
      card  verdict    matches  mapping  block    open      quickest  writes
      card  UNDECIDED  -        page     unknown  no limit  0.400 ms  {writes}
      Lot of 1: 0 same, 0 different, 1 undecided, 0 damaged

      """

    expect run_command("card -a card --lot {options}") == CommandResult { exit_code: 3, stdout }
  })
}

// The card has the default noise, and the run has the default budget.
fn passes_by_default(hidden: Layout, seed: Int, protected_mib: Int) -> Bool {
  write_file("card", card_json(hidden, seed))
  run_command("card -a card --lot --protect {protected_mib}").exit_code == 0
}

test "with the default budget and noise, a card of every layout passes" with scenarios {
  set_time_limit(120s)
  with_tool(() => {
    var undecided = List<Layout>()
    for seed, hidden in layout.layouts {
      if not passes_by_default(hidden, seed, 0) { undecided.push(hidden) }
    }

    expect undecided == []
  })
}

// A card with open blocks takes a few hundred writes at most, so these are the ones at risk.
test "by default, a page-mapped card passes with any seed and up to 736 MiB protected" (
  seed: Int,
  protected: ProtectedMibWithRoom,
) with scenarios {
  set_time_limit(120s)
  with_tool(() => {
    page_mapped = layout.layouts.filter(hidden => hidden.mapping is :page)
    expect page_mapped.filter(hidden => not passes_by_default(hidden, seed, protected)) == []
  })
}
