import sim
import ./card { Card, Micros, Page }
import ./evidence { Measurement }
import ./fixtures { SizeIndex, modest_budget }
import ./layout { Layout }
import ./regions { Write }
import ./sim/simulated { SimulatedCard, Timing }
import ./status { status_of }

fn approving(hidden: Layout) -> Approved {
  Approved { name: "gold", standard: Standard { layout: hidden } }
}

test "a damaged card's report doesn't leave SAME as its verdict" {
  damaged = Measured { fitting: [layout.layouts[0]], quickest: 400, is_damaged: true }
  approved = List.filled(each(1, 2), approving(layout.layouts[0]))
  expect comparisons(damaged, approved)[approved.size..] == ["Overall: DAMAGED\n"]
  expect comparisons(damaged, []).is_empty()
}

test "a file's name can't add a line to a verdict, or to the news of a baseline" {
  name = "gold\nOverall: SAME"
  expect overall(:same(name)).lines().size == 1
  expect baseline_line(:save(Standard { layout: layout.layouts[0] }), name).lines().size == 1
}

test "a card that wasn't restored is reported" {
  var outcome = with Card = SimulatedCard(layout.layouts[0], Timing {}, 1) {
    probe.probe(modest_budget, first_page: 0)
  }

  expect status_of(Measured(outcome), []) == :settled

  outcome.damaged_pages = [7, 9]
  expect status_of(Measured(outcome), []) == :damaged
  expect status_of(Measured(outcome), [approving(layout.layouts[each(0, 1)])]).exit_code == 4
  expect summary("a", outcome, modest_budget, protected_mib: 0)
    .ends_with("NOT RESTORED in these pages: 7, 9\n")

  table = lot_table([lot_row("a", outcome, [approving(layout.layouts[0])])]).lines()
  expect table[1].starts_with("a     DAMAGED  -        block    128 KiB  1 ")
  expect table[2] == "Lot of 1: 0 same, 0 different, 0 undecided, 1 damaged"
}

// Takes these times in turn, whatever is written, so it needn't be like any candidate.
type ScriptedCard { times: List<u32>, writes: Size = 0 }

ScriptedCard is Card {
  fn read(self, _page: Page) -> List<u8> { [] }

  fn write(edit self, _page: Page, _bytes: [u8]) -> Micros {
    @writes += 1
    Int(@times[@writes % @times.size])
  }
}

fn probe_never_slow() -> Outcome {
  with Card = ScriptedCard { times: [400] } { probe.probe(modest_budget, first_page: 0) }
}

// The prober trusts that the card is a candidate, and stops when just one is left. See NOTES.md.
test "a card that never erases is taken for the candidate that erases least" {
  expect probe_never_slow().seen.fitting_layouts()
    == [Layout { mapping: :page, block_pages: 1024, open_limit: none }]
}

test "if no candidate fits, the card is undecided, and the report says why" {
  var outcome = probe_never_slow()
  fast = Measurement { write: Write { page: 0, pattern: :next_page }, time: 400 }
  for _ in 0..1024 { outcome.seen.add(fast) }
  expect status_of(Measured(outcome), []) == :undecided
  expect status_of(Measured(outcome), [approving(layout.layouts[0])]) == :undecided
  expect summary("a", outcome, modest_budget, protected_mib: 0).count("unknown (no candidate fits)")
    == 3
  expect evidence_section(outcome)
    .ends_with("Every candidate needed some write to be slow that was fast.\n")
}

type Times = List<u32> where it.size > 0

test "whatever the times, the report agrees with the exit code" (times: Times, budget: u8) {
  set_time_limit(120s)
  outcome = with Card = ScriptedCard { times } { probe.probe(4 * Int(budget), first_page: 0) }
  fitting = outcome.seen.fitting_layouts()
  is_unknown = summary("a", outcome, outcome.writes, protected_mib: 0).contains("unknown")
  expect is_unknown == (status_of(Measured(outcome), []) is :undecided)
  expect evidence_section(outcome).starts_with("Evidence")

  approved = Standard {
    layout: sim.one_of(fitting.first_items(1) + layout.layouts[..1]),
    quickest: sim.one_of([none, some(1), some(1 + Int(times[0]))]),
  }

  headline = match status_of(Measured(outcome), [Approved { name: "b", standard: approved }]) {
    :settled => "SAME"
    :undecided => "UNDECIDED"
    :different => "DIFFERENT"
    :damaged => panic("the card always reads the same")
  }

  expect differences("b", approved, Measured(outcome)).starts_with("Compared with b: {headline}\n")
}

test "the evidence and the listing call a write slow from just over the limit" {
  outcome = with Card = ScriptedCard { times: [400, 800, 801, 400] } {
    probe.probe(48, first_page: 0)
  }

  rows = evidence_section(outcome).lines().map(line => line.words().list().join(" "))
  expect rows[0] == "Evidence (slow is over 0.800 ms)"
  expect rows[2] == "the next page 28 8 0.400 ms"

  for line in every_write(outcome.seen).lines()[2..] {
    expect line.contains("slow") == line.contains("0.801 ms")
  }
}

type ShortBudget = Int where 48 <= it <= 1500

// Whether the writes could be from a page-mapped card with blocks of this size.
fn could_erase_every(pages: Int, seen: Evidence) -> Bool {
  limit = seen.fast_limit else return true
  var fast_phases = Set<Int>()
  for index, it in seen.measurements {
    if it.write.pattern is not :warm_up and it.time <= limit { fast_phases.add(index % pages) }
  }

  fast_phases.size < pages
}

test "the evidence accounts for each block size that a page-mapped card's finding leaves out" (
  size: SizeIndex,
  timing: Timing,
  seed: Int,
  budget: ShortBudget,
) {
  set_time_limit(120s)
  hidden = Layout { mapping: :page, block_pages: layout.block_sizes[size], open_limit: none }
  outcome = with Card = SimulatedCard(hidden, timing, seed) { probe.probe(budget, first_page: 0) }
  seen = outcome.seen
  fitting = seen.fitting_layouts()
  if fitting.any(it => it.mapping is not :page) { return }

  text = evidence_section(outcome)
  smallest = layout.block_sizes.first_where(pages => could_erase_every(pages, seen))
    else panic("the card's own size is possible")

  expect fitting[0].block_pages == smallest
  expect text.contains("blocks under {layout.size_text(smallest)} would have erased")
    == (smallest > layout.min_block_pages)

  if fitting.all(it => it.block_pages < layout.max_block_pages) {
    expect text.contains("One write in every")
  }
}
