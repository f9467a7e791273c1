// Chooses each write, so as to tell apart the layouts that still fit in as few writes as it can.
import ./card { Page }
import ./evidence { Evidence, Fit }
import ./layout { Layout }
import ./patterns { Pattern }
import ./regions { Regions, Write }

// The mapping is settled first, then the block size, then the open-block limit. Mixing the last two
// would waste writes, since a straddle ends the rotation that `come_back` sets up.
const stages: List<List<Pattern>> = [
  [:new_region, :same_page],
  patterns.informative.filter(pattern => pattern is :straddle(_)),
  patterns.informative.filter(pattern => pattern is :come_back(_)),
]

// Until a card has made some fast writes, it may be one that nearly always stalls, and then a slow
// write would take thousands of repeats to mean anything.
const min_fast_writes = evidence.calibration_writes / 2

pub type Planner { addresses: Regions, queued: Deque<Write> }
  claim every write in @queued { write.page >= @first_page() }

pub spec fn Planner.first_page(self) -> Page { @addresses.first_page }

// The opening pushes out whatever blocks the card had open, and then finds its speed.
pub fn Planner.new(first_page: Page) -> Planner {
  proved require regions.has_room(first_page)
  claim result.first_page() == first_page

  var planner = Planner { addresses: Regions(first_page), queued: Deque() }
  for _ in 0..layout.max_open_limit { planner.queue(:warm_up) }
  for _ in 0..evidence.calibration_writes { planner.queue(:next_page) }
  planner
}

// No fewer writes than this can say anything about a card.
pub const opening_writes: Size = Planner(0).queued.size

fn Planner.queue(edit self, pattern: Pattern) {
  claim @queued.size > old @queued.size

  for write in @addresses.plan(pattern) { @queued.push_back(write) }
}

// Returns none when there's nothing left to learn.
pub fn Planner.next_write(edit self, seen: Evidence) -> Write? {
  claim never panics
  claim @first_page() == old @first_page()
  claim if result is some(write) { write.page >= @first_page() }

  // Probing goes on for just as long as two layouts fit.
  claim (result is none) == seen.is_conclusive()

  // After 14 fast writes, every pattern is chosen for what it can tell apart.
  claim before Planner.queue(_, pattern) {
    seen.fast_writes() < 14 or choose_pattern returned pattern
  }

  claim before choose_pattern(weighed) { identical(weighed, seen.fits()[..]) }

  proof layout.sizes_are_listed()
  fits = seen.fits()
  if fits.all(fit => fit.candidate.layout == fits[0].candidate.layout) { return none }
  if @queued.is_empty() {
    @queue(if seen.fast_writes() < min_fast_writes { :next_page } else { choose_pattern(fits) })
  }

  @queued.pop_front()
}

fn choose_pattern(fits: [Fit]) -> Pattern {
  proved require every fit in fits { layout.block_sizes.has(fit.candidate.layout.block_pages) }
  proved require any fit in fits { fit.candidate.layout != fits[0].candidate.layout }
  claim never panics

  // The write is never wasted: it slows some of the layouts that fit, and not others.
  claim splits(result, fits) or every fit in fits { fit.candidate.layout.mapping is :page }

  // These differ only in how often they erase, which any write will help to show.
  if fits.all(fit => fit.candidate.layout.mapping is :page) { return :next_page }

  proof some_stage_splits(fits)
  for at, stage in stages {
    invariant every earlier in stages[..at] {
      every pattern in earlier { not splits(pattern, fits) }
    }

    useful = stage.filter(pattern => splits(pattern, fits))
    if useful.max_by(pattern => balance(pattern, fits)) is some(best) { return best }
  }

  panic("two layouts fit, and no pattern tells them apart")
}

fn splits(pattern: Pattern, fits: [Fit]) -> Bool {
  claim result
    == ((any fit in fits { pattern.slows(fit.candidate.layout) })
      and any fit in fits { not pattern.slows(fit.candidate.layout) })

  fits.any(fit => pattern.slows(fit.candidate.layout))
    and fits.any(fit => not pattern.slows(fit.candidate.layout))
}

// The weight of the lighter side, when the fits are split into those that the pattern slows and the
// rest. An even split says the most. Once one layout leads, this picks out its strongest rivals.
fn balance(pattern: Pattern, fits: [Fit]) -> F64 {
  var slowed = 0.0, unaffected = 0.0
  for fit in fits {
    suspect = fit.candidate.layout
    if pattern.slows(suspect) {
      slowed += fit.likelihood
    } else {
      unaffected += fit.likelihood / F64(evidence.phase_count(suspect))
    }
  }

  min(slowed, unaffected)
}

proof fn some_stage_splits(fits: [Fit]) {
  require every fit in fits { layout.block_sizes.has(fit.candidate.layout.block_pages) }
  require any fit in fits { fit.candidate.layout != fits[0].candidate.layout }
  require any fit in fits { fit.candidate.layout.mapping is not :page }
  claim any stage in stages {
    any pattern in stage { splits(pattern, fits) }
  }

  if fits.first_where(fit => fit.candidate.layout.mapping is not :page) is some(one) {
    if fits.first_where(fit => fit.candidate.layout != one.candidate.layout) is some(other) {
      prove splits(telling_pattern(one.candidate.layout, other.candidate.layout), fits)
    }
  }
}

// A pattern that slows just one of two layouts.
spec fn telling_pattern(one: Layout, other: Layout) -> Pattern {
  claim if one != other and one.mapping is not :page { result.slows(one) != result.slows(other) }
  claim if layout.block_sizes.has(one.block_pages) and layout.block_sizes.has(other.block_pages) {
    any stage in stages { stage.has(result) }
  }

  one_limit = one.open_limit else return :new_region
  other_limit = other.open_limit else return :new_region
  if one.mapping != other.mapping { return :same_page }
  if one.block_pages != other.block_pages {
    return :straddle(min(one.block_pages, other.block_pages))
  }

  :come_back(min(one_limit, other_limit))
}
