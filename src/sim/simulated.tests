const roomy = Layout { mapping: :page, block_pages: 1024, open_limit: none }

fn time_writes(timing: Timing, seed: Int) -> List<Micros> {
  bytes = List.filled(card.page_bytes, u8(7))
  var times = List<Micros>()
  with Card = SimulatedCard(roomy, timing, seed) {
    for _ in 0..1024 { times.push(Card.write(0, bytes)) }
  }

  times
}

test "a write changes its own page and no other" with Card = SimulatedCard(roomy, Timing {}, 1) {
  (first, second) = (Card.read(0), Card.read(1))
  expect first.size == card.page_bytes and first != second

  _ = Card.write(0, second)
  expect Card.read(0) == second and Card.read(1) == second
}

test "without noise, a write takes as long as its work" {
  times = time_writes(Timing { jitter_percent: 0, stall_percent: 0 }, 1)
  expect times.count(time => time == 400) == 1023 and times.has(3400)
}

test "noise only delays, and about as often as it's told to" {
  times = time_writes(Timing { jitter_percent: 50, stall_percent: 25 }, 1)
  expect times.all(time => time >= 400)
  expect 200 < times.count(time => time > 600) < 312
}

test "the seed decides the noise" {
  expect time_writes(Timing {}, 1) == time_writes(Timing {}, 1)
  expect time_writes(Timing {}, 1) != time_writes(Timing {}, 2)
}
