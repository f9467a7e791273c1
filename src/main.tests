// These tests run the real main on a simulated machine. They cover a plain run and its mistakes.
// Those in runs/ do the same for one option or subject each.
import server/scenarios { CommandResult, read_file, run_command, start_command, write_file }
import ./fixtures {
  ProtectedMibWithRoom, block_layout, card_json, hybrid_layout, modest_budget, page_layout,
  usual_hybrid,
}
import ./layout { Layout }
import ./runs/helpers {
  delivery_command, delivery_table, write_approved, write_delivery, write_quiet_card,
}
import ./sim/simulated { Timing }

pub const hybrid_report: Str = embed "../test/hybrid.out"

pub fn with_tool(scene: fn()) {
  scenarios.run(
    main,
    autostart: false,
    files: [
      ("hybrid", card_json(usual_hybrid)),
      ("block", card_json(block_layout(6144, 4))),
      ("page", card_json(page_layout(512))),
      ("odd", `{"mapping": "block", "block_kib": 128}`),
    ],
    scene,
  )
}

// Probes a card that stalls this often, with its own file as the approved one.
fn compare_with_itself(
  hidden: Layout,
  stall_percent: Int,
  seed: Int,
  budget: Int,
) -> CommandResult {
  write_file("noisy", card_json(hidden, seed, timing: "\"stall_percent\": {stall_percent}"))
  run_command("noisy --approved noisy --budget {budget}")
}

test "a report has the findings and the evidence" with scenarios {
  with_tool(() => {
    expect run_command("hybrid") == CommandResult { stdout: hybrid_report }
  })
}

test "a page-mapped card's block size is shown by how often it erases" with scenarios {
  with_tool(() => {
    result = run_command("page")
    expect result.exit_code == 0
    expect result.stdout.contains("block size        512 KiB\n  open-block limit  no limit\n")
    expect result.stdout.contains("One write in every 32 was slow")
  })
}

test "a block size that was found with no erase to show for it still has evidence" with scenarios {
  with_tool(() => {
    result = compare_with_itself(page_layout(16_384), 0, 1, modest_budget)
    expect result.exit_code == 0 and not result.stdout.contains("One write in every")
    expect result.stdout.contains(
      "A page-mapped card with blocks under 16 MiB would have erased at one of the fast writes.\n"
    )
  })
}

test "a small budget leaves some properties unknown" with scenarios {
  with_tool(() => {
    result = run_command("hybrid --budget 80")
    expect result.exit_code == 3
    expect result.stdout.starts_with("""
      Card hybrid
        mapping style     hybrid
        block size        unknown (could be 4 MiB, 8 MiB, 12 MiB or 16 MiB)
        open-block limit  unknown (could be 1 to 16)
        writes            80 of a budget of 80
      """)
  })
}

test "a budget that couldn't show anything isn't spent" with scenarios {
  with_tool(() => {
    result = run_command("hybrid -b 47")
    expect result.exit_code == 3 and result.stdout.contains("0 of a budget of 47")
    expect result.stdout.ends_with("None, since probing takes at least 48 writes.\n")
  })
}

test "each card has its own budget, and the worst decides the exit code" with scenarios {
  with_tool(() => {
    result = run_command("page hybrid -b 150")
    expect result.exit_code == 3 and result.stdout.starts_with("Card page\n")
    expect result.stdout.ends_with("\n\n" + hybrid_report.replace("8000", "150"))
  })
}

test "the cards that take the most writes pass with the default budget" with scenarios {
  with_tool(() => {
    write_file("six.json", card_json(page_layout(6144)))
    write_file("eight.json", card_json(page_layout(8192), seed: 961))
    write_file("h.json", card_json(usual_hybrid))
    stdout = """
      card        verdict  matches     mapping  block  open      quickest  writes
      six.json    SAME     six.json    page     6 MiB  no limit  0.400 ms  3791
      eight.json  SAME     eight.json  page     8 MiB  no limit  0.400 ms  6155
      h.json      SAME     h.json      hybrid   4 MiB  4         0.407 ms  110
      Lot of 3: 3 same, 0 different, 0 undecided, 0 damaged

      """

    expect run_command("six.json eight.json h.json -a six.json -a eight.json -a h.json --lot")
      == CommandResult { stdout }
  })
}

test "a card that needs more than its budget gets just that, and is undecided" with scenarios {
  with_tool(() => {
    (contents, options, writes) = each(
      (card_json(page_layout(6144)), "--budget {modest_budget}", modest_budget),
      (card_json(page_layout(8192), timing: `"stall_percent": 50`), "", 8000),
    )

    write_file("card", contents)
    stdout = """
      card  verdict    matches  mapping  block    open      quickest  writes
      card  UNDECIDED  -        page     unknown  no limit  0.400 ms  {writes}
      Lot of 1: 0 same, 0 different, 1 undecided, 0 damaged

      """

    expect run_command("card -a card --lot {options}") == CommandResult { exit_code: 3, stdout }
  })
}

// The card has the default noise, and the run has the default budget.
fn passes_by_default(hidden: Layout, seed: Int, protected_mib: Int) -> Bool {
  write_file("card", card_json(hidden, seed))
  run_command("card -a card --lot --protect {protected_mib}").exit_code == 0
}

test "with the default budget and noise, a card of every layout passes" with scenarios {
  set_time_limit(120s)
  with_tool(() => {
    var undecided = List<Layout>()
    for seed, hidden in layout.layouts {
      if not passes_by_default(hidden, seed, 0) { undecided.push(hidden) }
    }

    expect undecided == []
  })
}

// A card with open blocks takes a few hundred writes at most, so these are the ones at risk.
test "by default, a page-mapped card passes with any seed and up to 736 MiB protected" (
  seed: Int,
  protected: ProtectedMibWithRoom,
) with scenarios {
  set_time_limit(120s)
  with_tool(() => {
    page_mapped = layout.layouts.filter(hidden => hidden.mapping is :page)
    expect page_mapped.filter(hidden => not passes_by_default(hidden, seed, protected)) == []
  })
}

test "options that don't go together are refused" with scenarios {
  with_tool(() => {
    (options, reason) = each(
      ("--lot", "--lot needs --approved"),
      ("--lot -a hybrid -v", "--lot can't be used with --verbose"),
      ("--save gold -a hybrid", "--save can't be used with --approved"),
      ("--save gold --lot", "--lot needs --approved"),
    )

    result = run_command("hybrid {options}")
    expect result.exit_code == 2 and result.stdout == "" and result.stderr.contains(reason)
  })
}

test "protecting nothing is the same as leaving the option out" with scenarios {
  with_tool(() => {
    expect run_command("hybrid --protect 0") == CommandResult { stdout: hybrid_report }
    expect run_command("hybrid page -v --protect 8 --protect 0") == run_command("hybrid page -v")
  })
}

const pull_warning = "flashprobe: don't pull a card while it's probed, "
  + "since it may rewrite its protected part by itself\n"

// This card arrives with its first block open, and merges it during the second write.
test "a run with a protected part warns that a card isn't safe to pull" with scenarios {
  with_tool(() => {
    write_file("a.json", card_json(usual_hybrid, seed: 12))
    result = run_command("a.json --protect 8")
    expect result.exit_code == 0 and result.stderr == pull_warning
    expect result.stdout.starts_with("""
      Card a.json
        mapping style     hybrid
        block size        4 MiB
        open-block limit  4
        writes            104 of a budget of 8000
        contents          as they were (83 pages read back)
        protected         the first 8 MiB

      Evidence (slow is over 0.804 ms)
      """)
  })
}

test "a lot is warned of once, even in the least room" with scenarios {
  with_tool(() => {
    write_file("a.json", card_json(usual_hybrid))
    write_file("b.json", card_json(usual_hybrid, seed: 12))
    stdout = """
      card    verdict  matches  mapping  block  open  quickest  writes
      a.json  SAME     a.json   hybrid   4 MiB  4     0.407 ms  378
      b.json  SAME     a.json   hybrid   4 MiB  4     0.402 ms  285
      Lot of 2: 2 same, 0 different, 0 undecided, 0 damaged

      """

    expect run_command("a.json b.json --approved a.json --lot --protect 736")
      == CommandResult { stdout, stderr: pull_warning }
  })
}

test "a run warns exactly if it writes to a card that has a protected part" with scenarios {
  with_tool(() => {
    mib = each(0, 1, 736, 737)
    command = "hybrid block --protect {mib} --budget {each(0, 47, 48)}"
    is_written = not run_command(command).stdout.contains(" 0 of a budget")
    result = run_command("{command} {each("", "-v", "-a hybrid --lot", "--save gold")}")
    expect result.stderr == if mib > 0 and is_written { pull_warning } else { "" }
  })
}

test "a run that's refused doesn't warn" with scenarios {
  with_tool(() => {
    mistake = each("odd", "missing", "-a page -a odd", "--save page", "--lot", "--budget -1")
    result = run_command("hybrid --protect 8 {mistake}")
    expect result.exit_code == 2 and result.stdout == "" and not result.stderr.contains("pull")
  })
}

test "only a whole number of MiB up to 1023 can be protected" with scenarios {
  with_tool(() => {
    result =
      run_command("hybrid --protect {each("1024", "1.5", "-1", "8M", "1e2", "9".repeat(20), "")}")
    expect result.exit_code == 2 and result.stdout == "" and result.stderr.contains("--protect")
  })
}

test "the listing counts pages from the start of the card, and has no protected one"
    with scenarios {
  with_tool(() => {
    (mib, first_page) = each((8, 3072), (48, 3072), (49, 6144), (736, 47_616))
    result = run_command("{each("hybrid", "page")} --protect {mib} --verbose")
    expect result.exit_code == 0
    expect result.stdout.contains("read back)\n  protected         the first {mib} MiB\n\n")

    (_, some(listing)) = result.stdout.cut_text("Every write\n") else panic("there's no listing")
    pages = listing.lines()[1..].map(line => line.words().get(1)?.to_int() else panic("no page"))
    expect pages[0] == first_page and pages.all(page => page >= 64 * mib)
  })
}

fn unprobed_summary(name: Str, budget: Int, protected_mib: Int) -> Text {
  """
    Card {name}
      mapping style     unknown (could be block, hybrid or page)
      block size        unknown (could be 128 KiB to 16 MiB)
      open-block limit  unknown (could be 1 to 16 or no limit)
      writes            0 of a budget of {budget}
      contents          as they were (0 pages read back)
      protected         the first {protected_mib} MiB


    """
}

const too_few_writes = "Evidence\n  None, since probing takes at least 48 writes.\n"

test "the last --protect counts, and is shown even for cards that got no writes" with scenarios {
  with_tool(() => {
    write_quiet_card("s1.json", page_layout(128), 500)
    write_quiet_card("s2.json", page_layout(128), 450, seed: 7)
    reports = ["s1.json", "s2.json"].map(name => unprobed_summary(name, 47, 64) + too_few_writes)
    stdout = reports.join("\n") + "\nNo baseline saved: a property is unknown\n"
    expect run_command("s1.json s2.json --protect 4 --protect 64 --budget 47 --save gold.json")
      == CommandResult { exit_code: 3, stdout }
  })
}

test "the protected part is shown before any comparison" with scenarios {
  with_tool(() => {
    mib = each(16, 1023)
    comparison = """
      Compared with hybrid: UNDECIDED
        mapping style     can't tell whether it's hybrid
        block size        can't tell whether it's 4 MiB
        open-block limit  can't tell whether it's 4


      """

    stdout = unprobed_summary("hybrid", 0, mib) + comparison + too_few_writes
    expect run_command("hybrid --protect {mib} --budget 0 --approved hybrid")
      == CommandResult { exit_code: 3, stdout }
  })
}

test "a card with too little left to probe is undecided, and the report says why" with scenarios {
  with_tool(() => {
    (mib, budget) = (each(737, 1023), each(48, modest_budget))
    stdout = unprobed_summary("hybrid", budget, mib)
      + "Evidence\n  None, since probing takes at least 288 MiB that isn't protected.\n"

    expect run_command("hybrid --protect {mib} -b {budget}")
      == CommandResult { exit_code: 3, stdout }
    expect run_command("hybrid --protect {mib} -a page --lot").exit_code == 3
    expect run_command("hybrid --protect {mib} --save gold").exit_code == 3
    expect read_file("gold") is none
  })
}

test "a baseline doesn't depend on what was protected" with scenarios {
  with_tool(() => {
    write_quiet_card("card", usual_hybrid, 400)
    expect run_command("card --save whole").exit_code == 0
    expect run_command("card --save protected --protect {each(8, 736)}").exit_code == 0
    expect read_file("protected") == read_file("whole")
  })
}

test "a lot of page-mapped cards can be protected" with scenarios {
  with_tool(() => {
    write_quiet_card("p.json", page_layout(256), 400)
    write_quiet_card("q.json", page_layout(2048), 400, seed: 5)
    write_file("gold.json", card_json(page_layout(256)))
    stdout = """
      card    verdict    matches    mapping  block    open      quickest  writes
      p.json  SAME       gold.json  page     256 KiB  no limit  0.400 ms  166
      q.json  DIFFERENT  -          page     unknown  no limit  0.400 ms  200
      Lot of 2: 1 same, 1 different, 0 undecided, 0 damaged

      """

    expect run_command("p.json q.json --protect 8 --budget 200 --approved gold.json --lot")
      == CommandResult { exit_code: 1, stdout, stderr: pull_warning }
  })
}

test "a protected part that ends inside a block doesn't move the edges" with scenarios {
  with_tool(() => {
    write_quiet_card("a.json", usual_hybrid, 400)
    write_quiet_card("b.json", hybrid_layout(6144, 2), 400, seed: 2)
    write_quiet_card("c.json", block_layout(192, 1), 400, seed: 3)
    write_approved("gold.json", usual_hybrid, 400)
    stdout = """
      card    verdict    matches    mapping  block    open  quickest  writes
      a.json  SAME       gold.json  hybrid   4 MiB    4     0.400 ms  104
      b.json  DIFFERENT  -          hybrid   6 MiB    2     0.400 ms  104
      c.json  DIFFERENT  -          block    192 KiB  1     0.400 ms  104
      Lot of 3: 1 same, 2 different, 0 undecided, 0 damaged

      """

    expect run_command("a.json b.json c.json --approved gold.json --lot --protect 1")
      == CommandResult { exit_code: 1, stdout, stderr: pull_warning }
  })
}

test "a protected part that's longer than the first region doesn't move the edges" with scenarios {
  with_tool(() => {
    write_quiet_card("a.json", block_layout(12_288, 8), 400, seed: 1)
    write_quiet_card("b.json", hybrid_layout(16_384, 11), 500, seed: 2)
    write_quiet_card("c.json", page_layout(384), 400, seed: 3)
    write_file("gold.json", card_json(block_layout(12_288, 8)))
    stdout = """
      card    verdict    matches    mapping  block    open      quickest  writes
      a.json  SAME       gold.json  block    12 MiB   8         0.400 ms  103
      b.json  DIFFERENT  -          hybrid   16 MiB   11        0.500 ms  92
      c.json  DIFFERENT  -          page     384 KiB  no limit  0.400 ms  243
      Lot of 3: 1 same, 2 different, 0 undecided, 0 damaged

      """

    expect run_command("a.json b.json c.json --approved gold.json --lot --protect 50")
      == CommandResult { exit_code: 1, stdout, stderr: pull_warning }
  })
}

// With these seeds, all 28 of the calibration's writes stall.
test "a card whose opening stalled isn't taken for another" with scenarios {
  with_tool(() => {
    result = compare_with_itself(
      hybrid_layout(128, 4),
      50,
      each(1_183_356_798, 1_004_048_852),
      modest_budget,
    )
    expect result.exit_code != 1 and not result.stdout.contains("mapping style     page")
  })
}

// With the first seed, 26 of the calibration's writes stall, and with the second, all of them.
test "a card whose opening stalled is still found in few writes" with scenarios {
  with_tool(() => {
    hidden = block_layout(4096, 4)
    expect compare_with_itself(hidden, 50, each(61_960, 683_830_660), 1000).exit_code == 0
  })
}

// These budgets run out just as some stalls have fallen evenly, like a smaller block's erases.
test "stalls that happen to line up don't make a card differ from itself" with scenarios {
  with_tool(() => {
    (block_kib, stall_percent, seed, budget) =
      each((16_384, 50, 680_863, 2818), (16_384, 50, 1_196_590, 594), (12_288, 25, 6_074_017, 145))

    hidden = page_layout(block_kib)
    expect compare_with_itself(hidden, stall_percent, seed, budget).exit_code == 3
  })
}

test "every write can be listed" with scenarios {
  with_tool(() => {
    listing = run_command("hybrid -v").stdout
      .trim_prefix(hybrid_report + "\n")
      .lines()
      .map(line => { line.words().list().join(" ") })

    expect listing.size == 2 + 110 and listing[0] == "Every write"
    expect listing[18].starts_with("17 49152 ") and listing[18].ends_with(" ms slow a new region")
    expect listing[19].starts_with("18 49153 ") and listing[19].ends_with(" ms the next page")
  })
}

test "the card that's probed has its file's seed and timing" with scenarios {
  with_tool(() => {
    write_file(
      "own",
      """
        \{"mapping": "page", "block_kib": 128, "seed": 5, "timing": \{"write_us": 700,
        "erase_us": 9000, "jitter_percent": 60, "stall_percent": 10, "stall_us": 20000}}
        """,
    )

    hidden = Layout { mapping: :page, block_pages: 8, open_limit: none }
    timing = Timing {
      write_us: 700,
      erase_us: 9000,
      jitter_percent: 60,
      stall_percent: 10,
      stall_us: 20_000,
    }

    outcome = with Card = SimulatedCard(hidden, timing, 5) { probe.probe(modest_budget) }
    expect run_command("own -v").stdout.ends_with(report.every_write(outcome.seen))
  })
}

test "a bad file or option stops the run before any card is probed" with scenarios {
  with_tool(() => {
    expect run_command("hybrid x")
      == CommandResult { exit_code: 2, stderr: "flashprobe: x: no such file or folder\n" }
    expect run_command("hybrid odd") == CommandResult {
      exit_code: 2,
      stderr: "flashprobe: odd: \"open_blocks\": is needed for block mapping\n",
    }

    expect run_command(each("", "hybrid --budget -1", "hybrid --approved odd")).exit_code == 2
  })
}

test "a report that can't be written isn't a success" with scenarios {
  with_tool(() => {
    process = start_command(each("hybrid", "hybrid -a hybrid --lot"))
    process.close_output()
    expect process.wait_for_exit(1m) == 2
  })
}
