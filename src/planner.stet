// Chooses each write, so as to tell apart the layouts that still fit in as few writes as it can.
import ./evidence { Evidence, Fit }
import ./layout
import ./patterns { Pattern }
import ./regions { Regions, Write }

// The mapping is settled first, then the block size, then the open-block limit. Mixing the last two
// would waste writes, since a straddle ends the rotation that `come_back` sets up.
const stages: List<List<Pattern>> = [
  [:new_region, :same_page],
  patterns.informative.filter(pattern => pattern is :straddle(_)),
  patterns.informative.filter(pattern => pattern is :come_back(_)),
]

pub type Planner { addresses: Regions, queued: Deque<Write> }

// The opening pushes out whatever blocks the card had open, and then finds its speed.
pub fn Planner.new() -> Planner {
  var planner = Planner { addresses: Regions(), queued: Deque() }
  for _ in 0..layout.max_open_limit { planner.queue(:warm_up) }
  for _ in 0..evidence.calibration_writes { planner.queue(:next_page) }
  planner
}

// No fewer writes than this can say anything about a card.
pub const opening_writes: Size = Planner().queued.size

fn Planner.queue(edit self, pattern: Pattern) {
  for write in @addresses.plan(pattern) { @queued.push_back(write) }
}

// Returns none when there's nothing left to learn.
pub fn Planner.next_write(edit self, seen: Evidence) -> Write? {
  fits = seen.fits()
  if fits.all(fit => fit.candidate.layout == fits[0].candidate.layout) { return none }
  if @queued.is_empty() { @queue(choose_pattern(fits)) }
  @queued.pop_front()
}

fn choose_pattern(fits: [Fit]) -> Pattern {
  // These differ only in how often they erase, which any write will help to show.
  if fits.all(fit => fit.candidate.layout.mapping is :page) { return :next_page }

  for stage in stages {
    if stage.max_by(pattern => balance(pattern, fits)) is some(best) and balance(best, fits) > 0.0 {
      return best
    }
  }

  panic("two layouts fit, and no pattern tells them apart")
}

// The weight of the lighter side, when the fits are split into those that the pattern slows and the
// rest. An even split says the most. Once one layout leads, this picks out its strongest rivals.
fn balance(pattern: Pattern, fits: [Fit]) -> F64 {
  var slowed = 0.0, unaffected = 0.0
  for fit in fits {
    suspect = fit.candidate.layout
    if pattern.slows(suspect) {
      slowed += fit.likelihood
    } else {
      unaffected += fit.likelihood / F64(evidence.phase_count(suspect))
    }
  }

  min(slowed, unaffected)
}
