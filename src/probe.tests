import random { Rng }
import sim
import ./approval
import ./card { Micros }
import ./fixtures { ProtectedMibWithRoom, SizeIndex, ample_budget, mib, usual_hybrid }
import ./layout { Layout, Mapping, OpenLimit }
import ./sim/simulated { JitterPercent, SimulatedCard, StallPercent, Timing }

type LayoutIndex = Int where 0 <= it < 495

fn probe_simulated(
  hidden: Layout,
  timing: Timing,
  seed: Int,
  budget: Size,
  first_page: Page = 0,
) -> Outcome {
  with Card = SimulatedCard(hidden, timing, seed) { probe(budget, first_page) }
}

fn read_page(edit simulated: SimulatedCard, page: Page) -> List<u8> {
  with Card = edit simulated { Card.read(page) }
}

test "every layout is found, and one with open blocks takes few writes" {
  set_time_limit(120s)
  for seed, hidden in layout.layouts {
    outcome = probe_simulated(hidden, Timing {}, seed, ample_budget)
    expect outcome.seen.fitting_layouts() == [hidden]
    expect outcome.writes
      <= if hidden.mapping is :page { 100 + 12 * hidden.block_pages } else { 200 }
  }
}

test "whatever the noise and the budget, the true layout is never ruled out" (
  at: LayoutIndex,
  jitter_percent: JitterPercent,
  stall_percent: StallPercent,
  stall_us: u16,
  seed: Int,
  budget: u8,
) {
  set_time_limit(120s)
  hidden = layout.layouts[at]
  timing = Timing { erase_us: 1600, jitter_percent, stall_percent, stall_us: 1 + Int(stall_us) }
  outcome = probe_simulated(hidden, timing, seed, budget)
  expect outcome.writes <= budget and outcome.seen.fitting_layouts().has(hidden)
}

// Probes a card to the end. A smaller budget only cuts the same run short, so looking after each
// write covers every budget.
fn expect_never_misled(hidden: Layout, timing: Timing, seed: Int, first_page: Page = 0) {
  outcome = probe_simulated(hidden, timing, seed, ample_budget, first_page)
  expect outcome.seen.fitting_layouts() == [hidden]

  var seen = Evidence()
  for index, measurement in outcome.seen.measurements {
    seen.add(measurement)
    expect (hidden, index, seen.fitting_layouts().has(hidden)) == (hidden, index, true)
  }
}

// The mapping is drawn apart from the rest, since only 15 of the 495 layouts are page-mapped.
fn drawn_layout(mapping: Mapping, size: SizeIndex, limit: OpenLimit) -> Layout {
  open_limit = if mapping is :page { none } else { some(limit) }
  Layout { mapping, block_pages: layout.block_sizes[size], open_limit }
}

test "with any timing that's allowed, the true layout fits after every write" (
  mapping: Mapping,
  size: SizeIndex,
  limit: OpenLimit,
  timing: Timing,
  seed: Int,
) {
  set_time_limit(120s)
  expect_never_misled(drawn_layout(mapping, size, limit), timing, seed)
}

test "with the largest blocks and extreme times, the true layout fits after every write" {
  set_time_limit(120s)
  write_us = each(1, 900_000_000)
  timing = Timing {
    write_us,
    erase_us: 4 * write_us,
    jitter_percent: 100,
    stall_percent: each(0, 50),
    stall_us: 4 * write_us,
  }

  expect_never_misled(drawn_layout(each(Mapping.all), each(13, 14), 16), timing, 1)
}

test "with up to 736 MiB protected, the true layout fits after every write" (
  mapping: Mapping,
  size: SizeIndex,
  limit: OpenLimit,
  timing: Timing,
  seed: Int,
  protected: ProtectedMibWithRoom,
) {
  set_time_limit(120s)
  expect_never_misled(drawn_layout(mapping, size, limit), timing, seed, protected * mib)
}

test "with 736 MiB protected, every layout is found" {
  set_time_limit(120s)
  for seed, hidden in layout.layouts {
    outcome = probe_simulated(hidden, Timing {}, seed, ample_budget, 736 * mib)
    expect outcome.seen.fitting_layouts() == [hidden]
    expect hidden.mapping is :page or outcome.writes <= 500
  }
}

test "with over 736 MiB protected, nothing is written and every layout fits"
    with Card = SimulatedCard(usual_hybrid, Timing {}, 1) {
  outcome = probe(ample_budget, each(737, 1023) * mib)
  expect Card.write never called
  expect outcome.writes == 0 and outcome.seen.fitting_layouts() == layout.layouts
}

test "a card is short of writes below 48, and else of room with over 736 MiB protected" {
  expect shortage(48, 736 * mib) is none
  expect shortage(47, each(0, 737) * mib) == :writes
  expect shortage(48, 737 * mib) == :room
}

test "the least budget that's spent sets a limit for slow writes, whatever is protected" {
  set_time_limit(120s)
  for protected in 0..=736 by 16 {
    outcome = probe_simulated(usual_hybrid, Timing {}, 1, 48, protected * mib)
    expect outcome.shortage is none and outcome.seen.fast_limit is not none
  }
}

test "with up to 192 MiB protected, a quiet card gets the same patterns as with none" (
  at: LayoutIndex,
) {
  set_time_limit(120s)
  quiet = Timing { jitter_percent: 0, stall_percent: 0 }
  whole = probe_simulated(layout.layouts[at], quiet, 1, 300).seen.measurements
  protected =
    probe_simulated(layout.layouts[at], quiet, 1, 300, Sim.below(193) * mib).seen.measurements
  expect protected.map(it => it.write.pattern) == whole.map(it => it.write.pattern)
}

test "a smaller budget makes the first writes of the same run" (
  mapping: Mapping,
  size: SizeIndex,
  limit: OpenLimit,
  timing: Timing,
  seed: Int,
) {
  set_time_limit(120s)
  hidden = drawn_layout(mapping, size, limit)
  whole = probe_simulated(hidden, timing, seed, ample_budget).seen.measurements
  budget = planner.opening_writes + Sim.below(whole.size - planner.opening_writes + 1)
  expect probe_simulated(hidden, timing, seed, budget).seen.measurements == whole[..budget]
}

// The opening alone is the least that a speed can be measured from.
test "noise doesn't make a card differ in speed from one that's built alike" (
  at: LayoutIndex,
  timing: Timing,
  seeds: (Int, Int),
) {
  set_time_limit(120s)
  short = probe_simulated(layout.layouts[at], timing, seeds.0, planner.opening_writes)
  long = probe_simulated(layout.layouts[at], timing, seeds.1, 200)
  approved = long.seen.quickest() else panic("the card was written to")
  expect approval.compare_speed(short.seen.quickest(), approved) == :same
}

test "the worst noise only costs more writes" {
  set_time_limit(120s)
  timing = Timing { erase_us: 1600, jitter_percent: 100, stall_percent: 50, stall_us: 1500 }
  for seed, hidden in layout.layouts {
    expect probe_simulated(hidden, timing, seed, ample_budget).seen.fitting_layouts() == [hidden]
  }
}

// Its first writes all stall, for up to a thousand times as long as an erase takes.
type SlowStarter { sound: SimulatedCard, stalls_left: Size, noise: Rng }

SlowStarter is Card {
  fn read(edit self, page: Page) -> List<u8> { read_page(edit @sound, page) }

  fn write(edit self, page: Page, bytes: [u8]) -> Micros {
    time = with Card = edit @sound { Card.write(page, bytes) }
    if @stalls_left == 0 { return time }
    @stalls_left -= 1
    time + @noise.below(1000 * Timing {}.erase_us)
  }
}

fn probe_slow_starter(hidden: Layout, stalls: Size, seed: Int, budget: Size) -> Outcome {
  sound = SimulatedCard(hidden, Timing {}, seed)
  with Card = SlowStarter { sound, stalls_left: stalls, noise: random.new(seed) } {
    probe(budget, first_page: 0)
  }
}

test "a card that stalled throughout its opening still fits its own layout" (
  mapping: Mapping,
  size: SizeIndex,
  limit: OpenLimit,
  seed: Int,
) {
  set_time_limit(120s)
  hidden = drawn_layout(mapping, size, limit)
  outcome = probe_slow_starter(hidden, planner.opening_writes, seed, 200)
  expect outcome.seen.fitting_layouts().has(hidden)
}

type OpeningStalls = Int where 0 <= it <= 48

// A page-mapped card is left out, since its blocks decide how many writes it takes.
test "however much of the opening stalls, a card with open blocks is found in few writes" (
  fills_in_order: Bool,
  size: SizeIndex,
  limit: OpenLimit,
  stalls: OpeningStalls,
  seed: Int,
) {
  set_time_limit(120s)
  hidden = drawn_layout(if fills_in_order { :block } else { :hybrid }, size, limit)
  expect probe_slow_starter(hidden, stalls, seed, 1000).seen.fitting_layouts() == [hidden]
}

test "a card can be probed again, with the blocks that the last run left open" {
  hidden = Layout { mapping: each(:block, :hybrid), block_pages: 8, open_limit: each(1, 16) }
  with Card = SimulatedCard(hidden, Timing {}, 1) {
    for _ in 0..3 {
      expect probe(ample_budget, first_page: 0).seen.fitting_layouts() == [hidden]
    }
  }
}

test "the card gets just the writes that are counted"
    with Card = SimulatedCard(usual_hybrid, Timing {}, 1) {
  budget = each(0, 47, 48, 49, 70)
  outcome = probe(budget, first_page: 0)
  expect Card.write.calls.size == outcome.writes
  expect outcome.writes == if budget < 48 { 0 } else { budget }
}

test "a probe leaves a card's contents the same, wherever the budget runs out" {
  hidden = each(
    Layout { mapping: :block, block_pages: 12, open_limit: 2 },
    Layout { mapping: :hybrid, block_pages: 12, open_limit: 2 },
    Layout { mapping: :page, block_pages: 12, open_limit: none },
  )

  var probed = SimulatedCard(hidden, Timing {}, 1)
  var untouched = SimulatedCard(hidden, Timing {}, 1)
  outcome = with Card = edit probed { probe(each(48, 61, ample_budget), first_page: 0) }
  expect outcome.damaged_pages.is_empty()

  // A merge moves the pages around the one that was written, so those are compared too.
  for block in Set.of(outcome.seen.measurements.map(it => it.write.page / 12)) {
    for page in block * 12..(block + 1) * 12 {
      expect read_page(edit probed, page) == read_page(edit untouched, page)
    }
  }
}

// Garbles one byte of each write to a bad page, until it has no faults left.
type FaultyCard {
  sound: SimulatedCard,
  is_bad: fn(Page) -> Bool,
  bad_byte: Size,
  faults_left: Size,
}

fn FaultyCard.new(take is_bad: fn(Page) -> Bool, bad_byte: Size, faults: Size) -> FaultyCard {
  FaultyCard {
    sound: SimulatedCard(usual_hybrid, Timing {}, 1),
    is_bad,
    bad_byte,
    faults_left: faults,
  }
}

FaultyCard is Card {
  fn read(edit self, page: Page) -> List<u8> { read_page(edit @sound, page) }

  fn write(edit self, page: Page, bytes: [u8]) -> Micros {
    var stored = copy bytes
    if @is_bad(page) and @faults_left > 0 {
      @faults_left -= 1
      stored[@bad_byte] = ~stored[@bad_byte]
    }

    with Card = edit @sound { Card.write(page, stored) }
  }
}

// The calibration writes this page, and nothing else does, so only the final check can mend it.
const written_once = 16 * 3072 + 7

fn is_written_once(page: Page) -> Bool { page == written_once }

fn one_bad_page(faults: Size) -> FaultyCard {
  FaultyCard(is_written_once, bad_byte: 0, faults: faults)
}

test "a page that the card garbles is restored" with Card = one_bad_page(faults: 1) {
  original = Card.read(written_once)
  outcome = probe(ample_budget, first_page: 0)
  expect outcome.writes == outcome.seen.measurements.size + 1
  expect outcome.damaged_pages.is_empty() and Card.read(written_once) == original
}

test "a page that can't be restored is reported" {
  (faults, budget) = each((2, ample_budget), (1, 48))
  outcome = with Card = one_bad_page(faults) { probe(budget, first_page: 0) }
  expect outcome.damaged_pages == [written_once] and outcome.writes <= budget
}

fn is_odd(page: Page) -> Bool { page % 2 == 1 }

// Garbles the last byte of every write to a page at an odd address.
fn half_broken() -> FaultyCard {
  FaultyCard(is_odd, bad_byte: card.page_bytes - 1, faults: ample_budget)
}

test "every damaged page is listed, and no other" with Card = half_broken() {
  outcome = probe(each(48, 115, ample_budget), first_page: 0)
  written = Set.of(outcome.seen.measurements.map(it => it.write.page)).keys()
  expect outcome.pages_written == written.size and outcome.damaged_pages.size > 1
  expect outcome.damaged_pages == written.filter(page => page % 2 == 1)
}

test "no write goes to a protected page, even to restore one" with Card = half_broken() {
  first_page = each(1, 48, 49, 192, 193, 736) * mib
  outcome = probe(ample_budget, first_page)
  expect outcome.writes > outcome.seen.measurements.size
  expect Card.write.calls.all(call => call.args.page >= first_page)
}
