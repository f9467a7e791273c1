// These tests run the real main on a simulated machine. They cover a plain run and its mistakes.
// Those in runs/ do the same for one option or subject each.
import server/scenarios { CommandResult, run_command, start_command, write_file }
import ./fixtures { block_layout, card_json, modest_budget, page_layout, usual_hybrid }
import ./layout { Layout }
import ./runs/helpers { compare_with_itself, no_noise }
import ./sim/simulated { Timing }

pub const hybrid_report: Str = embed "../test/hybrid.out"
const page_mapped_reports: Str = embed "../test/page-mapped.out"
const opening_report: Str = embed "../test/opening.out"

pub fn with_tool(scene: fn()) {
  scenarios.run(
    main,
    autostart: false,
    files: [
      ("hybrid", card_json(usual_hybrid)),
      ("block", card_json(block_layout(6144, 4))),
      ("page", card_json(page_layout(512))),
      ("odd", `{"mapping": "block", "block_kib": 128}`),
    ],
    scene,
  )
}

test "a report has the findings and the evidence" with scenarios {
  with_tool(() => {
    expect run_command("hybrid") == CommandResult { stdout: hybrid_report }
  })
}

test "a page-mapped card's block size is shown by how often it erases" with scenarios {
  with_tool(() => {
    result = run_command("page")
    expect result.exit_code == 0
    expect result.stdout.contains("block size        512 KiB\n  open-block limit  no limit\n")
    expect result.stdout.contains("One write in every 32 was slow")
  })
}

test "a block size that was found with no erase to show for it still has evidence" with scenarios {
  with_tool(() => {
    result = compare_with_itself(page_layout(16_384), 0, 1, modest_budget)
    expect result.exit_code == 0 and not result.stdout.contains("One write in every")
    expect result.stdout.contains(
      "A page-mapped card with blocks under 16 MiB would have erased at one of the fast writes.\n"
    )
  })
}

test "the evidence for a page-mapped card gives its erases only if it made some" with scenarios {
  with_tool(() => {
    write_file("p.json", card_json(page_layout(16_384), timing: no_noise))
    write_file("q.json", card_json(page_layout(256), timing: no_noise))
    expect run_command("p.json q.json") == CommandResult { stdout: page_mapped_reports }
  })
}

test "options that don't go together are refused" with scenarios {
  with_tool(() => {
    (options, reason) = each(
      ("--lot", "--lot needs --approved"),
      ("--lot -a hybrid -v", "--lot can't be used with --verbose"),
      ("--save gold -a hybrid", "--save can't be used with --approved"),
      ("--save gold --lot", "--lot needs --approved"),
    )

    result = run_command("hybrid {options}")
    expect result.exit_code == 2 and result.stdout == "" and result.stderr.contains(reason)
  })
}

test "every write can be listed" with scenarios {
  with_tool(() => {
    listing = run_command("hybrid -v").stdout
      .trim_prefix(hybrid_report + "\n")
      .lines()
      .map(line => { line.words().list().join(" ") })

    expect listing.size == 2 + 110 and listing[0] == "Every write"
    expect listing[18].starts_with("17 49152 ") and listing[18].ends_with(" ms slow a new region")
    expect listing[19].starts_with("18 49153 ") and listing[19].ends_with(" ms the next page")
  })
}

test "the listing has each opening write's page, time and pattern" with scenarios {
  with_tool(() => {
    write_file("p.json", card_json(page_layout(128), timing: no_noise))
    expect run_command("p.json --budget 48 --verbose")
      == CommandResult { exit_code: 3, stdout: opening_report }
  })
}

test "the card that's probed has its file's seed and timing" with scenarios {
  with_tool(() => {
    write_file(
      "own",
      """
        \{"mapping": "page", "block_kib": 128, "seed": 5, "timing": \{"write_us": 700,
        "erase_us": 9000, "jitter_percent": 60, "stall_percent": 10, "stall_us": 20000}}
        """,
    )

    hidden = Layout { mapping: :page, block_pages: 8, open_limit: none }
    timing = Timing {
      write_us: 700,
      erase_us: 9000,
      jitter_percent: 60,
      stall_percent: 10,
      stall_us: 20_000,
    }

    outcome = with Card = SimulatedCard(hidden, timing, 5) {
      probe.probe(modest_budget, first_page: 0)
    }

    expect run_command("own -v").stdout.ends_with(report.every_write(outcome.seen))
  })
}

test "a bad file or option stops the run before any card is probed" with scenarios {
  with_tool(() => {
    expect run_command("hybrid x")
      == CommandResult { exit_code: 2, stderr: "flashprobe: x: no such file or folder\n" }
    expect run_command("hybrid odd") == CommandResult {
      exit_code: 2,
      stderr: "flashprobe: odd: \"open_blocks\": is needed for block mapping\n",
    }

    expect run_command(each("", "hybrid --budget -1", "hybrid --approved odd")).exit_code == 2
  })
}

test "a block size that isn't a candidate stops the run before any card is probed" with scenarios {
  with_tool(() => {
    write_file("odd.json", card_json(page_layout(5120)))
    result = run_command("hybrid odd.json")
    expect result.exit_code == 2 and result.stdout == "" and result.stderr.contains("block_kib")
  })
}

test "a report that can't be written isn't a success" with scenarios {
  with_tool(() => {
    process = start_command(each("hybrid", "hybrid -a hybrid --lot"))
    process.close_output()
    expect process.wait_for_exit(1m) == 2
  })
}
