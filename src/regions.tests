import random
import ./card { Card }
import ./layout { Layout }
import ./sim/simulated { SimulatedCard, Timing }

fn planned_pages(sequence: [Pattern]) -> List<List<Page>> {
  var regions = Regions(), pages = List<List<Page>>()
  for pattern in sequence { pages.push(regions.plan(pattern).map(write => write.page)) }
  pages
}

test "once some regions are in rotation, each try takes one write" {
  expect planned_pages([:come_back(2), :come_back(2), :come_back(1), :same_page, :next_page])
    == [[0, 3072, 6144, 1], [3073], [2], [2], [3]]
}

test "a straddle writes both sides of the edge, and ends the rotation" {
  expect planned_pages([:new_region, :straddle(256), :come_back(1)])
    == [[0], [3327, 3328], [6144, 9216, 6145]]
}

// Tries runs of random patterns on a card with no noise. Returns each write after the warm-up, and
// whether it took longer than programming one page.
fn try_patterns(hidden: Layout, seed: Int) -> List<(Write, Bool)> {
  timing = Timing { jitter_percent: 0, stall_percent: 0 }
  bytes = List.filled(card.page_bytes, u8(0))
  var rng = random.new(seed), regions = Regions(), writes = List<Write>()
  for _ in 0..layout.max_open_limit { writes.append(regions.plan(:warm_up)) }
  for _ in 0..40 {
    pattern = patterns.informative[rng.below(patterns.informative.size)]
    for _ in 0..(if rng.chance(0.1) { 20 } else { 1 }) { writes.append(regions.plan(pattern)) }
  }

  var seen = List<(Write, Bool)>()
  with Card = SimulatedCard(hidden, timing, seed) {
    for write in writes {
      time = Card.write(write.page, bytes)
      if write.pattern is not :warm_up { seen.push((write, time > timing.write_us)) }
    }
  }

  seen
}

test "a write is slow on the simulated card exactly when its pattern says so" {
  set_time_limit(120s)
  for seed, hidden in layout.layouts {
    if hidden.mapping is :page { continue }
    for (write, is_slow) in try_patterns(hidden, seed) {
      expect (hidden, write, is_slow) == (hidden, write, write.pattern.slows(hidden))
    }
  }
}
