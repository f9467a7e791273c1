// These tests run the real main on a simulated machine. They cover a plain run and its mistakes.
// Those in runs/ do the same for one option or subject each.
import server/scenarios { CommandResult, read_file, run_command, start_command, write_file }
import ./fixtures {
  ProtectedMibWithRoom, block_layout, card_json, hybrid_layout, modest_budget, page_layout,
  usual_hybrid,
}
import ./layout { Layout }
import ./sim/simulated { Timing }

pub const hybrid_report: Str = embed "../test/hybrid.out"

pub fn with_tool(scene: fn()) {
  scenarios.run(
    main,
    autostart: false,
    files: [
      ("hybrid", card_json(usual_hybrid)),
      ("block", card_json(block_layout(6144, 4))),
      ("page", card_json(page_layout(512))),
      ("odd", `{"mapping": "block", "block_kib": 128}`),
    ],
    scene,
  )
}

// Probes a card that stalls this often, with its own file as the approved one.
fn compare_with_itself(
  hidden: Layout,
  stall_percent: Int,
  seed: Int,
  budget: Int,
) -> CommandResult {
  write_file("noisy", card_json(hidden, seed, timing: "\"stall_percent\": {stall_percent}"))
  run_command("noisy --approved noisy --budget {budget}")
}

test "a report has the findings and the evidence" with scenarios {
  with_tool(() => {
    expect run_command("hybrid") == CommandResult { stdout: hybrid_report }
  })
}

test "a page-mapped card's block size is shown by how often it erases" with scenarios {
  with_tool(() => {
    result = run_command("page")
    expect result.exit_code == 0
    expect result.stdout.contains("block size        512 KiB\n  open-block limit  no limit\n")
    expect result.stdout.contains("One write in every 32 was slow")
  })
}

test "a block size that was found with no erase to show for it still has evidence" with scenarios {
  with_tool(() => {
    result = compare_with_itself(page_layout(16_384), 0, 1, modest_budget)
    expect result.exit_code == 0 and not result.stdout.contains("One write in every")
    expect result.stdout.contains(
      "A page-mapped card with blocks under 16 MiB would have erased at one of the fast writes.\n"
    )
  })
}

test "a small budget leaves some properties unknown" with scenarios {
  with_tool(() => {
    result = run_command("hybrid --budget 80")
    expect result.exit_code == 3
    expect result.stdout.starts_with("""
      Card hybrid
        mapping style     hybrid
        block size        unknown (could be 4 MiB, 8 MiB, 12 MiB or 16 MiB)
        open-block limit  unknown (could be 1 to 16)
        writes            80 of a budget of 80
      """)
  })
}

test "a budget that couldn't show anything isn't spent" with scenarios {
  with_tool(() => {
    result = run_command("hybrid -b 47")
    expect result.exit_code == 3 and result.stdout.contains("0 of a budget of 47")
    expect result.stdout.ends_with("None, since probing takes at least 48 writes.\n")
  })
}

test "each card has its own budget, and the worst decides the exit code" with scenarios {
  with_tool(() => {
    result = run_command("page hybrid -b 150")
    expect result.exit_code == 3 and result.stdout.starts_with("Card page\n")
    expect result.stdout.ends_with("\n\n" + hybrid_report.replace("8000", "150"))
  })
}

test "the cards that take the most writes pass with the default budget" with scenarios {
  with_tool(() => {
    write_file("six.json", card_json(page_layout(6144)))
    write_file("eight.json", card_json(page_layout(8192), seed: 961))
    write_file("h.json", card_json(usual_hybrid))
    stdout = """
      card        verdict  matches     mapping  block  open      quickest  writes
      six.json    SAME     six.json    page     6 MiB  no limit  0.400 ms  3791
      eight.json  SAME     eight.json  page     8 MiB  no limit  0.400 ms  6155
      h.json      SAME     h.json      hybrid   4 MiB  4         0.407 ms  110
      Lot of 3: 3 same, 0 different, 0 undecided, 0 damaged

      """

    expect run_command("six.json eight.json h.json -a six.json -a eight.json -a h.json --lot")
      == CommandResult { stdout }
  })
}

test "a card that needs more than its budget gets just that, and is undecided" with scenarios {
  with_tool(() => {
    (contents, options, writes) = each(
      (card_json(page_layout(6144)), "--budget {modest_budget}", modest_budget),
      (card_json(page_layout(8192), timing: `"stall_percent": 50`), "", 8000),
    )

    write_file("card", contents)
    stdout = """
      card  verdict    matches  mapping  block    open      quickest  writes
      card  UNDECIDED  -        page     unknown  no limit  0.400 ms  {writes}
      Lot of 1: 0 same, 0 different, 1 undecided, 0 damaged

      """

    expect run_command("card -a card --lot {options}") == CommandResult { exit_code: 3, stdout }
  })
}

// The card has the default noise, and the run has the default budget.
fn passes_by_default(hidden: Layout, seed: Int, protected_mib: Int) -> Bool {
  write_file("card", card_json(hidden, seed))
  run_command("card -a card --lot --protect {protected_mib}").exit_code == 0
}

test "with the default budget and noise, a card of every layout passes" with scenarios {
  set_time_limit(120s)
  with_tool(() => {
    var undecided = List<Layout>()
    for seed, hidden in layout.layouts {
      if not passes_by_default(hidden, seed, 0) { undecided.push(hidden) }
    }

    expect undecided == []
  })
}

// A card with open blocks takes a few hundred writes at most, so these are the ones at risk.
test "by default, a page-mapped card passes with any seed and up to 736 MiB protected" (
  seed: Int,
  protected: ProtectedMibWithRoom,
) with scenarios {
  set_time_limit(120s)
  with_tool(() => {
    page_mapped = layout.layouts.filter(hidden => hidden.mapping is :page)
    expect page_mapped.filter(hidden => not passes_by_default(hidden, seed, protected)) == []
  })
}

test "options that don't go together are refused" with scenarios {
  with_tool(() => {
    (options, reason) = each(
      ("--lot", "--lot needs --approved"),
      ("--lot -a hybrid -v", "--lot can't be used with --verbose"),
      ("--save gold -a hybrid", "--save can't be used with --approved"),
      ("--save gold --lot", "--lot needs --approved"),
    )

    result = run_command("hybrid {options}")
    expect result.exit_code == 2 and result.stdout == "" and result.stderr.contains(reason)
  })
}

// With these seeds, all 28 of the calibration's writes stall.
test "a card whose opening stalled isn't taken for another" with scenarios {
  with_tool(() => {
    result = compare_with_itself(
      hybrid_layout(128, 4),
      50,
      each(1_183_356_798, 1_004_048_852),
      modest_budget,
    )
    expect result.exit_code != 1 and not result.stdout.contains("mapping style     page")
  })
}

// With the first seed, 26 of the calibration's writes stall, and with the second, all of them.
test "a card whose opening stalled is still found in few writes" with scenarios {
  with_tool(() => {
    hidden = block_layout(4096, 4)
    expect compare_with_itself(hidden, 50, each(61_960, 683_830_660), 1000).exit_code == 0
  })
}

// These budgets run out just as some stalls have fallen evenly, like a smaller block's erases.
test "stalls that happen to line up don't make a card differ from itself" with scenarios {
  with_tool(() => {
    (block_kib, stall_percent, seed, budget) =
      each((16_384, 50, 680_863, 2818), (16_384, 50, 1_196_590, 594), (12_288, 25, 6_074_017, 145))

    hidden = page_layout(block_kib)
    expect compare_with_itself(hidden, stall_percent, seed, budget).exit_code == 3
  })
}

test "every write can be listed" with scenarios {
  with_tool(() => {
    listing = run_command("hybrid -v").stdout
      .trim_prefix(hybrid_report + "\n")
      .lines()
      .map(line => { line.words().list().join(" ") })

    expect listing.size == 2 + 110 and listing[0] == "Every write"
    expect listing[18].starts_with("17 49152 ") and listing[18].ends_with(" ms slow a new region")
    expect listing[19].starts_with("18 49153 ") and listing[19].ends_with(" ms the next page")
  })
}

test "the card that's probed has its file's seed and timing" with scenarios {
  with_tool(() => {
    write_file(
      "own",
      """
        \{"mapping": "page", "block_kib": 128, "seed": 5, "timing": \{"write_us": 700,
        "erase_us": 9000, "jitter_percent": 60, "stall_percent": 10, "stall_us": 20000}}
        """,
    )

    hidden = Layout { mapping: :page, block_pages: 8, open_limit: none }
    timing = Timing {
      write_us: 700,
      erase_us: 9000,
      jitter_percent: 60,
      stall_percent: 10,
      stall_us: 20_000,
    }

    outcome = with Card = SimulatedCard(hidden, timing, 5) { probe.probe(modest_budget) }
    expect run_command("own -v").stdout.ends_with(report.every_write(outcome.seen))
  })
}

test "a bad file or option stops the run before any card is probed" with scenarios {
  with_tool(() => {
    expect run_command("hybrid x")
      == CommandResult { exit_code: 2, stderr: "flashprobe: x: no such file or folder\n" }
    expect run_command("hybrid odd") == CommandResult {
      exit_code: 2,
      stderr: "flashprobe: odd: \"open_blocks\": is needed for block mapping\n",
    }

    expect run_command(each("", "hybrid --budget -1", "hybrid --approved odd")).exit_code == 2
  })
}

test "a report that can't be written isn't a success" with scenarios {
  with_tool(() => {
    process = start_command(each("hybrid", "hybrid -a hybrid --lot"))
    process.close_output()
    expect process.wait_for_exit(1m) == 2
  })
}
