// Weighs timed writes against every layout that a card could have.
//
// Noise only ever delays a write. So one fast write rules out each candidate that needed it to be
// slow, but a slow write may be a stall, and only counts against those that expected a fast one.
import ./card { Micros }
import ./layout { Layout }
import ./patterns { Pattern }
import ./regions { Write }

// Nothing is judged until this many `next_page` writes have shown how quick the card can be.
pub const calibration_writes = 28

// A candidate still fits unless the best one is a hundred million times as likely. A run makes many
// comparisons, and at a million to one, the noisiest cards were sometimes misjudged.
const min_likelihood = 1e-8

pub data Measurement { write: Write, time: Micros }

// A page-mapped card erases once in each `block_pages` writes, and `phase` says at which of them.
pub data Candidate { layout: Layout, phase: Size = 0, unexplained: Size = 0 }

// The likelihood is relative to the best candidate's.
pub data Fit { candidate: Candidate, likelihood: F64 }

pub type Evidence {
  pub readonly measurements: List<Measurement> = [],
  pub readonly fast_limit: Micros? = none,  // A write that takes any longer is slow.
  tally: Tally,
}
  // The tally covers every write, once there's a limit to judge them by.
  claim @tally.sums_up(if @fast_limit is none { [] } else { @measurements }, @fast_limit else 0)

type Tally {
  candidates: List<Candidate>,  // those that no fast write has ruled out
  fast_writes: Size = 0,
}

// The tally has just the candidates that no fast write rules out, and its counts are right.
spec fn Tally.sums_up(self, history: [Measurement], limit: Int) -> Bool {
  @fast_writes == history.count(it => is_fast(it, limit))
    and (every kept in @candidates {
      layout.layouts.has(kept.layout)
        and kept.phase < phase_count(kept.layout)
        and not rules_out(history, limit, kept.layout, kept.phase)
        and kept.unexplained == count_unexplained(history, limit, kept.layout, kept.phase)
    })
    and every suspect in layout.layouts {
      every phase in 0..phase_count(suspect) {
        rules_out(history, limit, suspect, phase)
          or any kept in @candidates { kept.layout == suspect and kept.phase == phase }
      }
    }
}

pub spec fn is_fast(it: Measurement, limit: Int) -> Bool {
  it.write.pattern is not :warm_up and it.time <= limit
}

pub spec fn is_slow(it: Measurement, limit: Int) -> Bool {
  it.write.pattern is not :warm_up and it.time > limit
}

// Whether such a card has to erase at this write. The claims use this, and not `expects_slow`.
pub spec fn needs_slow(suspect: Layout, phase: Int, index: Int, pattern: Pattern) -> Bool {
  if suspect.mapping is :page {
    index % suspect.block_pages == phase
  } else {
    pattern.slows(suspect)
  }
}

// Some write was fast that this layout needed to be slow.
pub spec fn rules_out(history: [Measurement], limit: Int, suspect: Layout, phase: Int) -> Bool {
  any index, it in history {
    is_fast(it, limit) and needs_slow(suspect, phase, index, it.write.pattern)
  }
}

// How many writes were slow that this layout expected to be fast.
pub spec fn count_unexplained(
  history: [Measurement],
  limit: Int,
  suspect: Layout,
  phase: Int,
) -> Int {
  claim 0 <= result <= history.size

  last = history.last() else return 0
  index = history.size - 1
  is_unexplained =
    is_slow(last, limit) and not needs_slow(suspect, phase, index, last.write.pattern)
  count_unexplained(history[..index], limit, suspect, phase) + Int(is_unexplained)
}

pub fn Evidence.new() -> Evidence {
  claim result.measurements.size == 0 and result.fast_limit is none

  var candidates = List<Candidate>()
  for at, suspect in layout.layouts {
    invariant every kept in candidates {
      layout.layouts.has(kept.layout)
        and kept.phase < phase_count(kept.layout)
        and kept.unexplained == 0
    }

    invariant every done in layout.layouts[..at] {
      every phase in 0..phase_count(done) {
        any kept in candidates { kept.layout == done and kept.phase == phase }
      }
    }

    candidates.append(List.filled_by(phase_count(suspect), phase => Candidate {
      layout: suspect,
      phase,
    }))
  }

  Evidence { tally: Tally { candidates } }
}

pub fn phase_count(suspect: Layout) -> Size {
  if suspect.mapping is :page { suspect.block_pages } else { 1 }
}

// `index` is the number of writes that came before this one.
pub fn Candidate.expects_slow(self, index: Size, write: Write) -> Bool {
  if @layout.mapping is :page { return index % @layout.block_pages == @phase }
  write.pattern.slows(@layout)
}

// Jitter can double a plain write, and an erase adds more than three of them.
fn fast_limit_for(quickest: Micros) -> Micros { 2 * quickest }

// Takes every write that the card gets, in order.
pub fn Evidence.add(edit self, measurement: Measurement) {
  claim @measurements == old @measurements + [measurement]

  // The limit is set once, when the calibration ends, at twice the quickest write so far.
  claim if old @fast_limit is some(limit) {
    @fast_limit == limit
  } else if @fast_limit is some(limit) {
    (any it in @measurements { limit == 2 * it.time })
      and every it in @measurements { limit <= 2 * it.time }
  }

  claim if old @fast_limit is none {
    (@fast_limit is none)
      == (@measurements.count(it => it.write.pattern is :next_page) < calibration_writes)
  }

  @measurements.push(measurement)
  if @fast_limit is some(limit) { return @tally.weigh_last(@measurements, limit) }
  if @measurements.count(it => it.write.pattern is :next_page) < calibration_writes { return }

  quickest = @measurements.min_by(it => it.time) else panic("a measurement was just added")
  limit = fast_limit_for(quickest.time)
  @fast_limit = limit
  for index in 0..@measurements.size {
    invariant @tally.sums_up(@measurements[..index], limit)

    @tally.weigh_last(@measurements[..index + 1], limit)
  }
}

fn Tally.weigh_last(edit self, history: [Measurement], fast_limit: Micros) {
  proved require history.size > 0 and @sums_up(history[..history.size - 1], fast_limit)
  claim @sums_up(history, fast_limit)

  index = history.size - 1
  Measurement { write, time } = history[index]
  if write.pattern is :warm_up { return }

  if time <= fast_limit {
    @fast_writes += 1
    @candidates.retain(candidate => not candidate.expects_slow(index, write))
  } else {
    for edit candidate in @candidates {
      if not candidate.expects_slow(index, write) { candidate.unexplained += 1 }
    }
  }
}

// Returns the candidates that fit the measurements. There are none if each has been ruled out.
pub fn Evidence.fits(self) -> List<Fit> {
  best = @tally.candidates.min_by(candidate => candidate.unexplained) else return []
  likelihoods = @likelihoods_after(best.unexplained)
  @tally.candidates.filter_map(candidate => Fit {
    candidate,
    likelihood: try likelihoods.get(candidate.unexplained - best.unexplained),
  })
}

// Returns how likely it is that 0, 1, 2 … more of the slow writes were stalls, for as long as
// that's credible. The card's rate of stalls isn't known, so this uses Laplace's rule of
// succession, and a noisier card needs more repeats.
fn Evidence.likelihoods_after(self, known_stalls: Size) -> List<F64> {
  var likelihoods: List<F64> = [1.0], likelihood = 1.0
  for stalls in known_stalls + 1..=@measurements.size {
    likelihood *= F64(stalls) / F64(stalls + @tally.fast_writes + 1)
    if likelihood < min_likelihood { break }
    likelihoods.push(likelihood)
  }

  likelihoods
}

// Returns each layout that fits, once.
pub fn Evidence.fitting_layouts(self) -> List<Layout> {
  var fitting = @fits().map(fit => fit.candidate.layout)
  fitting.dedup()  // A layout's phases are next to each other.
  fitting
}
