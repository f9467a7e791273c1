// Runs with `--save`.
import file_details
import io
import system
import server/scenarios { CommandResult, read_file, run_command, write_file }
import ../fixtures { card_json, page_layout, usual_hybrid }
import ../main { hybrid_report, with_tool }
import ./helpers { delivery_command, delivery_table, write_delivery, write_quiet_card }

test "a baseline is saved after the usual reports, and serves as an approved file" with scenarios {
  with_tool(() => {
    write_quiet_card("s1.json", usual_hybrid, 500)
    write_quiet_card("s2.json", usual_hybrid, 400, seed: 2)
    reports = run_command("s1.json s2.json").stdout
    expect run_command("s1.json s2.json --save gold.json")
      == CommandResult { stdout: reports + "\nSaved the baseline to gold.json\n" }

    expect read_file("gold.json") == """
      \{
        "mapping": "hybrid",
        "block_kib": 4096,
        "open_blocks": 4,
        "quickest_us": 400
      }

      """

    write_delivery()
    expect run_command(delivery_command) == CommandResult { exit_code: 1, stdout: delivery_table }
    expect run_command("gold.json").exit_code == 2
  })
}

test "noisy samples pass against their own baseline" with scenarios {
  with_tool(() => {
    hidden = each(usual_hybrid, page_layout(192))
    timing = `"jitter_percent": 100, "stall_percent": 50`
    for seed in 1..=3 { write_file("s{seed}", card_json(hidden, seed, timing)) }

    expect run_command("s1 s2 s3 --save gold").exit_code == 0
    expect run_command("s1 s2 s3 --approved gold").exit_code == 0
  })
}

test "no baseline is saved from samples that differ or aren't known" with scenarios {
  with_tool(() => {
    write_quiet_card("s1.json", usual_hybrid, 400)
    write_quiet_card("s2.json", usual_hybrid, 801)
    (command, exit_code, reason) = each(
      ("s1.json s2.json", 1, "the samples differ"),
      ("s1.json s2.json --budget 50", 1, "the samples differ"),
      ("hybrid block", 1, "the samples differ"),
      ("s1.json --budget 50", 3, "a property is unknown"),
      ("s1.json s2.json --budget 0", 3, "a property is unknown"),
    )

    stdout = run_command(command).stdout + "\nNo baseline saved: {reason}\n"
    expect run_command("{command} --save gold.json") == CommandResult { exit_code, stdout }
    expect read_file("gold.json") is none
  })
}

test "a file that exists is refused before any card is probed" with scenarios {
  with_tool(() => {
    name = each("page", "hybrid")
    before = read_file(name)
    expect run_command("hybrid --save {name}")
      == CommandResult { exit_code: 2, stderr: "flashprobe: {name}: already exists\n" }
    expect read_file(name) == before
  })
}

test "a file in a missing folder is refused before any card is probed" with scenarios {
  with_tool(() => {
    stderr = "flashprobe: missing/gold.json: no such file or folder\n"
    expect run_command("hybrid --save missing/gold.json") == CommandResult { exit_code: 2, stderr }
  })
}

test "a name that ends in a slash is refused before any card is probed" with scenarios {
  with_tool(() => {
    expect run_command("hybrid --save gold/")
      == CommandResult { exit_code: 2, stderr: "flashprobe: gold/: no such folder\n" }
  })
}

// Gives the machine a folder, a link to it, a link to a file, and a link that leads nowhere.
fn make_places() {
  scenarios.main_host().run_function(() => {
    io.make_folders("folder")
    file_details.make_symlink("folder", "to-folder")
    file_details.make_symlink("page", "to-file")
    file_details.make_symlink("nowhere", "broken")
  })
}

fn can_save(name: Str) -> Bool {
  scenarios.main_host().run_function(() => {
    io.save_new(system.any_path(name), "") catch _ { return false }
    true
  })
}

test "on a sound disk, samples are probed exactly if the name can be saved to" with scenarios {
  set_time_limit(120s)
  with_tool(() => {
    make_places()
    place = each("folder", "to-folder", "missing", "page", "to-file", "broken")
    name = place + each("/gold", "/./gold", "/../gold", "/more/gold", "/gold/", "/", "/.")
    result = run_command("hybrid --save {name}")
    if result.exit_code == 0 {
      expect result.stdout == hybrid_report + "\nSaved the baseline to {name}\n"
    } else {
      expect result.exit_code == 2 and result.stdout == ""
      expect result.stderr.starts_with("flashprobe: {name}: ")
      expect not can_save(name)
    }
  })
}

test "a folder that can be written to needn't be readable" with scenarios {
  with_tool(() => {
    make_places()
    scenarios.main_host().run_function(() => file_details.chmod("folder", 0o300))
    expect run_command("hybrid --save folder/gold").exit_code == 0
  })
}

test "a baseline that can't be written isn't reported as saved" with scenarios {
  with_tool(() => {
    make_places()
    scenarios.main_host().edit_disk(disk => disk.free_bytes = 20)
    name = each("gold", "folder/gold")
    result = run_command("hybrid --save {name}")
    expect result.exit_code == 2 and result.stdout == hybrid_report
    expect result.stderr.starts_with("flashprobe: the baseline couldn't be saved: ")
    expect scenarios.count_files_containing("\{\n") == 0 and read_file(name) is none
  })
}

test "a baseline is whole or missing, whatever goes wrong" with scenarios {
  set_time_limit(120s)
  with_tool(() => scenarios.check_all_or_nothing("hybrid --save gold"))
}

test "of two runs that save to one name, the later leaves the earlier's file" with scenarios {
  set_time_limit(120s)
  with_tool(() => scenarios.check_concurrent("hybrid --save gold", "block --save gold"))
}
