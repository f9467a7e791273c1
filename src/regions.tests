import random
import ./card { Card }
import ./fixtures { mib }
import ./layout { Layout }
import ./sim/simulated { SimulatedCard, Timing }

fn planned_pages(sequence: [Pattern], first_page: Page = 0) -> List<List<Page>> {
  var regions = Regions(first_page), pages = List<List<Page>>()
  for pattern in sequence { pages.push(regions.plan(pattern).map(write => write.page)) }
  pages
}

test "once some regions are in rotation, each try takes one write" {
  expect planned_pages([:come_back(2), :come_back(2), :come_back(1), :same_page, :next_page])
    == [[0, 3072, 6144, 1], [3073], [2], [2], [3]]
}

test "a straddle writes both sides of the edge, and ends the rotation" {
  expect planned_pages([:new_region, :straddle(256), :come_back(1)])
    == [[0], [3327, 3328], [6144, 9216, 6145]]
}

expect has_room(736 * mib) and not has_room(736 * mib + 1)

test "with up to 192 MiB protected, the regions are just those that lie past it" {
  for protected in 0..=192 {
    expected = List.filled_by(21, at => 48 * mib * at).filter(start => start >= protected * mib)
    placed = Regions(protected * mib).by_recency.reversed()
    expect placed.map(region => Int(region.start)) == expected
    expect placed.all(region => region.is_wide)
  }
}

test "in the least room, a straddle waits for the one wide region" {
  pages = planned_pages([:straddle(1024), :straddle(8)], 736 * mib)
  expect pages[0] == [744 * mib, 756 * mib, 784 * mib - 1, 784 * mib]
  expect pages[1].size == 16 + 2 and pages[1][16..] == [768 * mib + 7, 768 * mib + 8]
}

// Every page that some pattern could write in this region.
fn pages_of(region: Region) -> List<Int> {
  var offsets = List.filled_by(writes_per_region, offset => Int(offset))
  if region.is_wide {
    for size in layout.block_sizes { offsets.extend([size - 1, size]) }
  }

  offsets.map(offset => region.start + offset)
}

test "no region shares a block with another, or with the protected part" {
  set_time_limit(120s)
  for protected in 0..=736 {
    placed = Regions(protected * mib).by_recency
    expect placed.size > layout.max_open_limit and placed.any(region => region.is_wide)
    for size in layout.block_sizes {
      var owners = Map<Int, Page>()
      for region in placed {
        for page in pages_of(region) {
          block = page / size
          expect block * size >= protected * mib
          expect owners.get_or_insert(block, region.start) == region.start
        }
      }
    }
  }
}

// Tries runs of random patterns on a card with no noise. Returns each write after the warm-up, and
// whether it took longer than programming one page.
fn try_patterns(hidden: Layout, seed: Int, first_page: Page) -> List<(Write, Bool)> {
  timing = Timing { jitter_percent: 0, stall_percent: 0 }
  bytes = List.filled(card.page_bytes, u8(0))
  var rng = random.new(seed), regions = Regions(first_page), writes = List<Write>()
  for _ in 0..layout.max_open_limit { writes.append(regions.plan(:warm_up)) }
  for _ in 0..40 {
    pattern = patterns.informative[rng.below(patterns.informative.size)]
    for _ in 0..(if rng.chance(0.1) { 20 } else { 1 }) { writes.append(regions.plan(pattern)) }
  }

  var seen = List<(Write, Bool)>()
  with Card = SimulatedCard(hidden, timing, seed) {
    for write in writes {
      time = Card.write(write.page, bytes)
      if write.pattern is not :warm_up { seen.push((write, time > timing.write_us)) }
    }
  }

  seen
}

fn expect_patterns_hold(hidden: Layout, seed: Int, first_page: Page) {
  for (write, is_slow) in try_patterns(hidden, seed, first_page) {
    expect (hidden, write, is_slow) == (hidden, write, write.pattern.slows(hidden))
  }
}

test "a write is slow on the simulated card exactly when its pattern says so" {
  set_time_limit(120s)
  first_page = each(0, 736 * mib)
  for seed, hidden in layout.layouts {
    if hidden.mapping is not :page { expect_patterns_hold(hidden, seed, first_page) }
  }
}

// These cards keep the most open, with the smallest blocks and the largest.
test "a write is slow exactly when its pattern says so, whichever slot the regions begin at" {
  set_time_limit(120s)
  block_pages = each(8, 12, 768, 1024)
  hidden = Layout { mapping: each(:block, :hybrid), block_pages, open_limit: 16 }
  for slot in 0..=46 { expect_patterns_hold(hidden, slot, slot * slot_pages) }
}
