// A simulated memory card: a controller, and a clock that's noisy.
import random { Rng }
import ../card { Card, Micros, Page }
import ../layout { Layout }
import ./chip { Work }
import ./controller { Controller }

// An hour is far beyond any card, and keeps the sums in range.
pub type Delay = Int where 1 <= it <= 3_600_000_000
pub type JitterPercent = Int where 0 <= it <= 100
pub type StallPercent = Int where 0 <= it <= 50

// With any more noise than these allow, or a quicker erase, timing alone could mislead.
pub data Timing {
  write_us: Delay = 400,
  erase_us: Delay = 3000,
  jitter_percent: JitterPercent = 20,  // Every write takes up to this much longer.
  stall_percent: StallPercent = 2,     // This share of writes also waits for no visible reason,
  stall_us: Delay = 100_000,           // for up to this long.
} where erase_us >= 4 * write_us, "erase_us must be at least 4 times write_us"

pub type SimulatedCard { controller: Controller, timing: Timing, seed: Int, noise: Rng }

pub fn SimulatedCard.new(hidden: Layout, timing: Timing, seed: Int) -> SimulatedCard {
  var rng = random.stream(seed, card.page_count)  // The streams below this one fill the pages.
  controller = used_controller(hidden, edit rng)
  SimulatedCard { controller, timing, seed, noise: rng }
}

// A card arrives with blocks left open and partly filled by whoever had it last.
fn used_controller(hidden: Layout, edit rng: Rng) -> Controller {
  var used = Controller(hidden)
  for _ in 0..layout.max_open_limit {
    length = rng.between(1, hidden.block_pages)
    start = rng.below(card.page_count - length)
    for page in start..start + length { _ = used.write(page, used.read(page)) }
  }

  used
}

fn Timing.duration(self, work: Work, edit noise: Rng) -> Micros {
  // The prober's limit is twice the quickest write. If some plain write didn't stall, these
  // put it between 2 and 4 times `write_us`, so jitter stays under it and an erase goes over.
  claim if work.programs >= 1 { result >= @write_us }
  claim if work.programs >= 1 and work.erases >= 1 { result > 4 * @write_us }
  claim if work.programs == 1 and work.erases == 0 {
    result <= 2 * @write_us + if @stall_percent == 0 { 0 } else { @stall_us }
  }

  busy = work.programs * @write_us + work.erases * @erase_us
  jitter = noise.between(0, busy * @jitter_percent / 100)
  stall = if noise.below(100) < @stall_percent { noise.between(0, @stall_us) } else { 0 }
  busy + jitter + stall
}

pub SimulatedCard is Card {
  fn read(self, page: Page) -> List<u8> {
    match @controller.read(page) {
      :written(bytes) => bytes.value
      :factory(position) => {
        var filler = random.stream(@seed, position)
        filler.bytes(card.page_bytes)
      }
    }
  }

  fn write(edit self, page: Page, bytes: [u8]) -> Micros {
    if bytes.size != card.page_bytes { panic("a write has to be one whole page") }
    work = @controller.write(page, :written(Frozen.of(copy bytes)))
    @timing.duration(work, edit @noise)
  }
}
