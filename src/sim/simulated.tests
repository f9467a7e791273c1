import sim
import ../fixtures { ample_budget }
import ../probe

const roomy = Layout { mapping: :page, block_pages: 1024, open_limit: none }

fn time_writes(timing: Timing, seed: Int) -> List<Micros> {
  bytes = List.filled(card.page_bytes, u8(7))
  var times = List<Micros>()
  with Card = SimulatedCard(roomy, timing, seed) {
    for _ in 0..1024 { times.push(Card.write(0, bytes)) }
  }

  times
}

test "a write changes its own page and no other" with Card = SimulatedCard(roomy, Timing {}, 1) {
  (first, second) = (Card.read(0), Card.read(1))
  expect first.size == card.page_bytes and first != second

  _ = Card.write(0, second)
  expect Card.read(0) == second and Card.read(1) == second
}

test "without noise, a write takes as long as its work" {
  times = time_writes(Timing { jitter_percent: 0, stall_percent: 0 }, 1)
  expect times.count(time => time == 400) == 1023 and times.has(3400)
}

test "noise only delays, and about as often as it's told to" {
  times = time_writes(Timing { jitter_percent: 50, stall_percent: 25 }, 1)
  expect times.all(time => time >= 400)
  expect 200 < times.count(time => time > 600) < 312
}

test "the seed decides the noise" {
  expect time_writes(Timing {}, 1) == time_writes(Timing {}, 1)
  expect time_writes(Timing {}, 1) != time_writes(Timing {}, 2)
}

// Compares the whole card with what it held when it was made. A page that still holds its own
// factory contents needs no more checking, which is what makes that affordable.
fn changed_pages(simulated: SimulatedCard) -> List<Page> {
  var changed = List<Page>()
  for page in 0..card.page_count {
    is_intact = match simulated.controller.read(page) {
      :factory(position) => position == page
      :written(bytes) => {
        var filler = random.stream(simulated.seed, page)
        bytes.value == filler.bytes(card.page_bytes)
      }
    }

    if not is_intact { changed.push(page) }
  }

  changed
}

test "a changed page is noticed, and one that got its own bytes isn't" {
  var simulated = SimulatedCard(roomy, Timing {}, 1)
  with Card = edit simulated {
    for page in [5, card.page_count - 1] { _ = Card.write(page, Card.read(5)) }
  }

  expect changed_pages(simulated) == [card.page_count - 1]
}

// A merge moves the pages beside the one that was written, and the prober never reads those.
test "a probe leaves every page of every layout as it was" {
  set_time_limit(120s)
  block_pages = each(layout.block_sizes)
  for seed, hidden in layout.layouts {
    if hidden.block_pages != block_pages { continue }
    var simulated = SimulatedCard(hidden, Timing {}, seed)
    outcome = with Card = edit simulated { probe.probe(ample_budget, first_page: 0) }
    expect outcome.seen.fitting_layouts() == [hidden] and outcome.damaged_pages.is_empty()
    expect (hidden, changed_pages(simulated)) == (hidden, [])
  }
}

type ShortBudget = Int where 48 <= it <= 110

test "a probe whose budget runs out leaves every page as it was" (
  mapping: layout.Mapping,
  limit: layout.OpenLimit,
  budget: ShortBudget,
  seed: Int,
) {
  set_time_limit(120s)
  open_limit = if mapping is :page { none } else { some(limit) }
  hidden = Layout { mapping, block_pages: sim.one_of(layout.block_sizes), open_limit }
  var simulated = SimulatedCard(hidden, Timing {}, seed)
  _ = with Card = edit simulated { probe.probe(budget, first_page: 0) }
  expect changed_pages(simulated).is_empty()
}
