// Files and commands that the tests of whole runs share.
import server/scenarios { CommandResult, run_command, write_file }
import ../fixtures { card_json, page_layout, usual_hybrid }
import ../layout { Layout }

pub const no_noise = `"jitter_percent": 0, "stall_percent": 0`

// Writes the file of a card with no noise, whose quickest write is exactly `write_us`.
pub fn write_quiet_card(name: Str, hidden: Layout, write_us: Int, seed: Int? = none) {
  timing = "\"write_us\": {write_us}, \"erase_us\": 4000, {no_noise}"
  write_file(name, card_json(hidden, seed, timing))
}

pub fn write_approved(name: Str, approved: Layout, quickest_us: Int) {
  write_file(name, card_json(approved, quickest_us: "{quickest_us}"))
}

pub fn write_delivery() {
  for (name, write_us) in [("a", 800), ("b", 801), ("c", 200), ("d", 199)] {
    write_quiet_card("{name}.json", usual_hybrid, write_us)
  }

  write_quiet_card("e.json", page_layout(256), 400)
}

pub const delivery_command = "a.json b.json c.json d.json e.json --approved gold.json --lot"

pub const delivery_table = """
  card    verdict    matches    mapping  block    open      quickest  writes
  a.json  SAME       gold.json  hybrid   4 MiB    4         0.800 ms  104
  b.json  DIFFERENT  -          hybrid   4 MiB    4         0.801 ms  104
  c.json  SAME       gold.json  hybrid   4 MiB    4         0.200 ms  104
  d.json  DIFFERENT  -          hybrid   4 MiB    4         0.199 ms  104
  e.json  DIFFERENT  -          page     256 KiB  no limit  0.400 ms  166
  Lot of 5: 2 same, 3 different, 0 undecided, 0 damaged

  """

// Probes a card that stalls this often, with its own file as the approved one.
pub fn compare_with_itself(
  hidden: Layout,
  stall_percent: Int,
  seed: Int,
  budget: Int,
) -> CommandResult {
  write_file("noisy", card_json(hidden, seed, timing: "\"stall_percent\": {stall_percent}"))
  run_command("noisy --approved noisy --budget {budget}")
}
