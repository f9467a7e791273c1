// Runs that compare cards with `--approved` files, and print a report for each.
import server/scenarios { CommandResult, run_command, write_file }
import ../fixtures { block_layout, card_json, hybrid_layout, page_layout, usual_hybrid }
import ../main { with_tool }
import ./helpers { no_noise, write_approved, write_quiet_card }

const ruled_out_report: Str = embed "../../test/ruled-out.out"
const three_approved_report: Str = embed "../../test/three-approved.out"

// With 100 writes, the approved card is undecided, and the other two are already different.
test "a different card decides the exit code, wherever it comes" with scenarios {
  with_tool(() => {
    expect run_command("hybrid -a hybrid -b 100").exit_code == 3
    cards = each("block hybrid hybrid", "hybrid page hybrid", "hybrid hybrid block")
    expect run_command("{cards} -a hybrid -b 100").exit_code == 1
  })
}

test "a card that's like the approved one passes" with scenarios {
  with_tool(() => {
    result = run_command("hybrid --approved hybrid")
    expect result.exit_code == 0 and result.stdout.contains("Compared with hybrid: SAME\n")
    expect not result.stdout.contains("Overall")
  })
}

test "each difference from the approved card is listed" with scenarios {
  with_tool(() => {
    result = run_command("block hybrid --approved hybrid")
    expect result.exit_code == 1
    expect result.stdout.contains("""
      Compared with hybrid: DIFFERENT
        mapping style     was hybrid, now block
        block size        was 4 MiB, now 6 MiB
        open-block limit  same
      """)
  })
}

test "a card with unknown properties can fail, but can't pass" with scenarios {
  with_tool(() => {
    alike = run_command("hybrid -a hybrid -b 80")
    expect alike.exit_code == 3 and alike.stdout.contains("hybrid: UNDECIDED\n")
    expect alike.stdout.contains("block size        can't tell whether it's 4 MiB\n")

    unlike = run_command("hybrid -a page -b 80")
    expect unlike.exit_code == 1
    expect unlike.stdout.contains("was no limit, now unknown (could be 1 to 16)\n")
  })
}

test "an unknown property that differs is shown with the values that still fit" with scenarios {
  with_tool(() => {
    write_file("a.json", card_json(usual_hybrid, timing: no_noise))
    write_file("page.json", card_json(page_layout(512)))
    expect run_command("a.json --approved page.json --budget 80")
      == CommandResult { exit_code: 1, stdout: ruled_out_report }
  })
}

test "a card with the approved layout differs if it's over twice as slow or as quick"
    with scenarios {
  with_tool(() => {
    (write_us, exit_code, headline, change) = each(
      (199, 1, "DIFFERENT", "was 0.400 ms, now 0.199 ms"),
      (200, 0, "SAME", "same"),
      (800, 0, "SAME", "same"),
      (801, 1, "DIFFERENT", "was 0.400 ms, now 0.801 ms"),
    )

    write_approved("gold", usual_hybrid, 400)
    write_quiet_card("card", usual_hybrid, write_us)
    result = run_command("card --approved gold")
    expect result.exit_code == exit_code
    expect result.stdout.contains("""
      Compared with gold: {headline}
        mapping style     same
        block size        same
        open-block limit  same
        quickest write    {change}

      Evidence
      """)
  })
}

test "slower erases and worse stalls show in the evidence, and not in the verdict" with scenarios {
  with_tool(() => {
    timing = `"erase_us": 3000000, "stall_percent": 50, "stall_us": 5000000`
    write_file("sluggish", card_json(usual_hybrid, timing: timing))
    expect run_command("hybrid --save gold").exit_code == 0
    result = run_command("sluggish --approved gold")
    expect result.exit_code == 0 and result.stdout.contains("Compared with gold: SAME\n")
    expect result.stdout.contains("a new region                  131   131  6298.113 ms")
    expect result.stdout.ends_with("leaves 23 slow writes unexplained, as noise.\n")
  })
}

test "a card that got no writes has no speed to compare" with scenarios {
  with_tool(() => {
    write_approved("gold", usual_hybrid, 400)
    result = run_command("hybrid --approved gold --budget 0")
    expect result.exit_code == 3
    expect result.stdout.contains("""
      Compared with gold: UNDECIDED
        mapping style     can't tell whether it's hybrid
        block size        can't tell whether it's 4 MiB
        open-block limit  can't tell whether it's 4
        quickest write    can't tell whether it's 0.400 ms

      Evidence
      """)
  })
}

test "an approved file's timing isn't compared" with scenarios {
  with_tool(() => {
    write_quiet_card("quick", usual_hybrid, 10)
    result = run_command("hybrid --approved quick")
    expect result.exit_code == 0 and not result.stdout.contains("quickest")
  })
}

test "a card that has one file's layout and another's speed is different" with scenarios {
  with_tool(() => {
    write_quiet_card("card.json", usual_hybrid, 900)
    write_approved("one.json", usual_hybrid, 400)
    write_approved("two.json", hybrid_layout(4096, 2), 900)
    result = run_command("card.json --approved one.json --approved two.json")
    expect result.exit_code == 1
    expect result.stdout.contains("""
        contents          as they were (84 pages read back)

      Compared with one.json: DIFFERENT
        mapping style     same
        block size        same
        open-block limit  same
        quickest write    was 0.400 ms, now 0.900 ms

      Compared with two.json: DIFFERENT
        mapping style     same
        block size        same
        open-block limit  was 2, now 4
        quickest write    same

      Overall: DIFFERENT

      Evidence (slow is over 1.800 ms)
      """)
  })
}

test "every approved file counts, and the first match is named" with scenarios {
  with_tool(() => {
    write_approved("gold", usual_hybrid, 400)
    (options, exit_code, verdict) = each(
      ("-a hybrid -a page", 0, "SAME as hybrid"),
      ("-a page -a gold -a hybrid", 0, "SAME as gold"),
      ("-a hybrid -a page -b 80", 3, "UNDECIDED"),
    )

    result = run_command("hybrid {options}")
    expect result.exit_code == exit_code and result.stdout.contains("\n\nOverall: {verdict}\n\n")
    expect run_command("hybrid -a odd -a hybrid").exit_code == 2
  })
}

test "each approved file gets a comparison, even after one has matched" with scenarios {
  with_tool(() => {
    write_file("a.json", card_json(usual_hybrid, timing: no_noise))
    write_file("one.json", card_json(block_layout(6144, 4)))
    write_approved("two.json", usual_hybrid, 800)
    write_file("three.json", card_json(usual_hybrid))
    expect run_command("a.json --approved one.json --approved two.json --approved three.json")
      == CommandResult { stdout: three_approved_report }
  })
}
