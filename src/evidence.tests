import random { Rng }
import ./patterns { Pattern }

const fast = 400
const slow = 5000

fn Evidence.add_times(edit self, pattern: Pattern, time: Micros, count: Size) {
  for _ in 0..count {
    @add(Measurement { write: Write { page: 0, pattern }, time })
  }
}

// The evidence from a card that has open blocks, and that stalled in some of its calibration.
fn calibrated(stalls: Size) -> Evidence {
  var seen = Evidence()
  seen.add_times(:next_page, slow, stalls)
  seen.add_times(:next_page, fast, calibration_writes - stalls)
  seen.add_times(:new_region, slow, 60)
  seen
}

// How many slow rewrites it takes to leave only block-mapped layouts.
fn repeats_needed(take seen: Evidence) -> Int {
  var repeats = 0
  while seen.fitting_layouts().any(it => it.mapping is not :block) {
    seen.add_times(:same_page, slow, 1)
    repeats += 1
  }

  repeats
}

test "nothing is ruled out until the card's speed is known" {
  var seen = Evidence()
  seen.add_times(:new_region, slow, 30)
  seen.add_times(:next_page, fast, calibration_writes - 1)
  expect seen.fast_limit is none and seen.fitting_layouts() == layout.layouts

  seen.add_times(:next_page, fast + 100, 1)
  expect seen.fast_limit == 2 * fast
  expect seen.fitting_layouts().all(it => it.mapping is not :page)
}

test "a quicker write lowers the limit, and brings back what the old one ruled out" {
  var seen = Evidence()
  seen.add_times(:new_region, slow, 1)
  seen.add_times(:next_page, slow, calibration_writes)
  expect seen.fitting_layouts().all(it => it.mapping is :page)

  seen.add_times(:next_page, fast, 1)
  expect seen.fast_limit == 2 * fast and seen.fitting_layouts() == layout.layouts
}

test "one fast write outweighs any number of slow ones" {
  var seen = calibrated(0)
  seen.add_times(:come_back(4), slow, 30)
  expect seen.fitting_layouts().all(it => it.open_limit is some(limit) and limit <= 4)

  seen.add_times(:come_back(4), fast, 1)
  expect seen.fitting_layouts().size == 15 * 2 * 12
  expect seen.fitting_layouts().all(it => it.open_limit is some(limit) and limit > 4)
}

// With 28 fast writes and no stalls, the chance of n stalls in a row is 1 in (29 + n choose n).
test "a slow write has to be repeated, and more often on a card that stalls" {
  expect repeats_needed(calibrated(0)) == 9
  expect repeats_needed(calibrated(7)) == 23
}

// This happened to a card that stalled in half of its writes, and had a limit of 11.
test "fourteen stalls in a row don't pass for an open-block limit" {
  var seen = calibrated(6)
  seen.add_times(:come_back(8), slow, 14)
  expect seen.fitting_layouts().any(it => it.open_limit == 11)
}

test "the warm-up counts for nothing" {
  var seen = calibrated(0)
  before = seen.fits()
  seen.add_times(:warm_up, each(fast, slow), 10)
  expect seen.fits().map(fit => fit.candidate) == before.map(fit => fit.candidate)
}

test "a card that's never slow fits no layout" {
  var seen = Evidence()
  seen.add_times(:new_region, fast, 1)
  seen.add_times(:next_page, fast, 1022)
  expect seen.fitting_layouts() == [Layout { mapping: :page, block_pages: 1024, open_limit: none }]

  seen.add_times(:next_page, fast, 1)
  expect seen.fitting_layouts().is_empty()
}

const largest = Layout { mapping: :page, block_pages: 1024, open_limit: none }
const samples = 16

// Runs `largest` with random stalls, and makes it stall wherever a rival would erase, until it no
// longer fits. Returns the chance that those stalls would have come by themselves.
fn chance_of_imitation(rival_pages: Int, stall_rate: F64, edit rng: Rng) -> F64 {
  (true_phase, rival_phase) = (rng.below(largest.block_pages), rng.below(rival_pages))
  var seen = Evidence(), luck = 1.0
  for index in 0..6000 {
    is_erase = index % largest.block_pages == true_phase
    is_planted = not is_erase and index % rival_pages == rival_phase
    is_delayed = is_erase or is_planted or rng.chance(stall_rate)
    seen.add_times(:next_page, if is_delayed { slow } else { fast }, 1)
    if is_planted {
      luck *= stall_rate
      if not seen.fitting_layouts().has(largest) { return luck }
    }
  }

  0.0
}

// Too rare a thing to wait for, so this adds up its chance over every rival and starting write.
test "stalls make a page-mapped card lose its layout in under one run in ten million" {
  set_time_limit(120s)
  stall_rate = each(0.1, 0.25, 0.5)
  var rng = random.new(1), risk = 0.0
  for rival_pages in layout.block_sizes.filter(pages => pages < largest.block_pages) {
    for _ in 0..samples {
      risk += F64(rival_pages) * chance_of_imitation(rival_pages, stall_rate, edit rng)
        / F64(samples)
    }
  }

  expect risk < 1e-7
}
