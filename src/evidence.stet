// Weighs timed writes against every layout that a card could have.
//
// Noise only ever delays a write. So one fast write rules out each candidate that needed it to be
// slow, but a slow write may be a stall, and only counts against those that expected a fast one.
import ./card { Micros }
import ./layout { Layout }
import ./patterns { Pattern }
import ./regions { Write }

// Nothing is judged until this many `next_page` writes have shown how quick the card can be.
pub const calibration_writes = 28

// A candidate still fits unless the best one is a hundred million times as likely. A run makes many
// comparisons, and at a million to one, the noisiest cards were sometimes misjudged.
const min_likelihood = 1e-8

// There are thousands of page-mapped candidates, and stalls need only line up with one of them.
const min_likelihood_out_of_step = 1e-12

pub data Measurement { write: Write, time: Micros }

// A page-mapped card erases once in each `block_pages` writes, and `phase` says at which of them.
pub data Candidate { layout: Layout, phase: Size = 0, unexplained: Size = 0 }

// The likelihood is relative to the best candidate's.
pub data Fit { candidate: Candidate, likelihood: F64 }

pub type Evidence {
  pub readonly measurements: List<Measurement> = [],
  pub readonly fast_limit: Micros? = none,  // A write that takes any longer is slow.
  tally: Tally,
}
  // The tally covers every write, once there's a limit to judge them by.
  claim @tally.sums_up(if @fast_limit is none { [] } else { @measurements }, @fast_limit else 0)

  // However the opening went, no write passes for fast if another took under half as long.
  claim if @fast_limit is some(limit) {
    every it in @measurements { limit <= 2 * it.time }
  }

  // The limit is no lower than that needs, so jitter never passes for a stall.
  claim if @fast_limit is some(limit) {
    any it in @measurements { limit == 2 * it.time }
  }

type Tally {
  candidates: List<Candidate>,  // those that no fast write has ruled out
  fast_writes: Size = 0,
}

// The tally has just the candidates that no fast write rules out, and its counts are right.
spec fn Tally.sums_up(self, history: [Measurement], limit: Int) -> Bool {
  @fast_writes == history.count(it => is_fast(it, limit))
    and (every kept in @candidates {
      layout.layouts.has(kept.layout)
        and kept.phase < phase_count(kept.layout)
        and not rules_out(history, limit, kept.layout, kept.phase)
        and kept.unexplained == count_unexplained(history, limit, kept.layout, kept.phase)
    })
    and every suspect in layout.layouts {
      every phase in 0..phase_count(suspect) {
        rules_out(history, limit, suspect, phase)
          or any kept in @candidates { kept.layout == suspect and kept.phase == phase }
      }
    }
}

pub spec fn is_fast(it: Measurement, limit: Int) -> Bool {
  it.write.pattern is not :warm_up and it.time <= limit
}

pub spec fn is_slow(it: Measurement, limit: Int) -> Bool {
  it.write.pattern is not :warm_up and it.time > limit
}

// Whether such a card has to erase at this write. The claims use this, and not `expects_slow`.
pub spec fn needs_slow(suspect: Layout, phase: Int, index: Int, pattern: Pattern) -> Bool {
  if suspect.mapping is :page {
    index % suspect.block_pages == phase
  } else {
    pattern.slows(suspect)
  }
}

// Some write was fast that this layout needed to be slow.
pub spec fn rules_out(history: [Measurement], limit: Int, suspect: Layout, phase: Int) -> Bool {
  any index, it in history {
    is_fast(it, limit) and needs_slow(suspect, phase, index, it.write.pattern)
  }
}

// How many writes were slow that this layout expected to be fast.
pub spec fn count_unexplained(
  history: [Measurement],
  limit: Int,
  suspect: Layout,
  phase: Int,
) -> Int {
  claim 0 <= result <= history.size

  last = history.last() else return 0
  index = history.size - 1
  is_unexplained =
    is_slow(last, limit) and not needs_slow(suspect, phase, index, last.write.pattern)
  count_unexplained(history[..index], limit, suspect, phase) + Int(is_unexplained)
}

pub fn Evidence.new() -> Evidence {
  claim result.measurements.size == 0 and result.fast_limit is none

  Evidence { tally: Tally() }
}

fn Tally.new() -> Tally {
  claim every limit: Int { result.sums_up([], limit) }

  var candidates = List<Candidate>()
  for at, suspect in layout.layouts {
    invariant every done in layout.layouts[..at] {
      every phase in 0..phase_count(done) {
        any kept in candidates { kept.layout == done and kept.phase == phase }
      }
    }

    candidates.append(List.filled_by(phase_count(suspect), phase => Candidate {
      layout: suspect,
      phase,
    }))
  }

  Tally { candidates }
}

pub fn phase_count(suspect: Layout) -> Size {
  // Every layout has a candidate, and a page-mapped one has one for any write that could erase.
  claim result >= 1
  claim if suspect.mapping is :page {
    every index: Size { index % suspect.block_pages < result }
  }

  if suspect.mapping is :page { suspect.block_pages } else { 1 }
}

// `index` is the number of writes that came before this one.
pub fn Candidate.expects_slow(self, index: Size, write: Write) -> Bool {
  if @layout.mapping is :page { return index % @layout.block_pages == @phase }
  write.pattern.slows(@layout)
}

// Whether this is a page-mapped candidate whose erases don't include all of a rival's. Of each
// block size, at most one phase is in step with a rival, so luck has few chances to favor those.
fn Candidate.is_out_of_step(self, rival: Layout, rival_phase: Int) -> Bool {
  claim if @layout.mapping is :page and not result {
    rival.mapping is :page and needs_slow(@layout, @phase, rival_phase, :next_page)
  }

  pages = @layout.block_pages
  is_in_step =
    rival.mapping is :page and rival.block_pages % pages == 0 and rival_phase % pages == @phase

  @layout.mapping is :page and not is_in_step
}

// Jitter can double a plain write, and an erase adds more than three of them.
fn fast_limit_for(quickest: Micros) -> Micros { 2 * quickest }

// Takes every write that the card gets, in order.
pub fn Evidence.add(edit self, measurement: Measurement) {
  claim @measurements == old @measurements + [measurement]

  // There's a limit from the end of the calibration on.
  claim (@fast_limit is none)
    == (old @fast_limit is none
      and @measurements.count(it => it.write.pattern is :next_page) < calibration_writes)

  @measurements.push(measurement)
  if @fast_limit is some(limit) {
    if limit <= fast_limit_for(measurement.time) { return @tally.weigh_last(@measurements, limit) }
  } else if @measurements.count(it => it.write.pattern is :next_page) < calibration_writes {
    return
  }

  // There's a new limit, so every write is weighed afresh.
  quickest = @measurements.min_by(it => it.time) else panic("a measurement was just added")
  limit = fast_limit_for(quickest.time)
  @fast_limit = limit
  @tally = Tally()
  for index in 0..@measurements.size {
    // The new tally has caught up on the writes before this one, judged by the new limit.
    invariant @tally.sums_up(@measurements[..index], limit)

    @tally.weigh_last(@measurements[..index + 1], limit)
  }
}

pub fn Evidence.quickest(self) -> Micros? {
  claim (result is none) == (@measurements.size == 0)
  claim if result is some(time) {
    (any it in @measurements { it.time == time }) and every it in @measurements { time <= it.time }
  }

  @measurements.min_by(it => it.time)?.time
}

pub fn Evidence.fast_writes(self) -> Size { @tally.fast_writes }

fn Tally.weigh_last(edit self, history: [Measurement], fast_limit: Micros) {
  proved require history.size > 0 and @sums_up(history[..history.size - 1], fast_limit)
  claim @sums_up(history, fast_limit)

  index = history.size - 1
  Measurement { write, time } = history[index]
  if write.pattern is :warm_up { return }

  if time <= fast_limit {
    @fast_writes += 1
    @candidates.retain(candidate => not candidate.expects_slow(index, write))
  } else {
    for edit candidate in @candidates {
      if not candidate.expects_slow(index, write) { candidate.unexplained += 1 }
    }
  }
}

// How likely `stalls` stalls are, relative to the `known` ones, by Laplace's rule of succession.
pub spec fn chance(known: Size, stalls: Size, fast_writes: Size) -> F64 {
  decreases stalls

  if stalls <= known { return 1.0 }
  chance(known, stalls - 1, fast_writes) * (F64(stalls) / F64(stalls + fast_writes + 1))
}

pub spec fn are_too_many(known: Size, stalls: Size, fast_writes: Size, floor: F64) -> Bool {
  any some_of_them in known + 1..=stalls { chance(known, some_of_them, fast_writes) < floor }
}

fn Tally.best(self) -> Candidate? {
  claim (result is none) == (@candidates.size == 0)
  claim if result is some(best) {
    @candidates.has(best) and every kept in @candidates { best.unexplained <= kept.unexplained }
  }

  @candidates.min_by(kept => kept.unexplained)
}

// The odds are written out here, so that loosening either constant breaks the proof.
spec fn Tally.is_credible(self, suspect: Layout, phase: Int, unexplained: Size) -> Bool {
  best = @best() else return true
  floor = if best.is_out_of_step(suspect, phase) { 1e-12 } else { 1e-8 }
  not are_too_many(best.unexplained, unexplained, @fast_writes, floor)
}

// What it means to fit: no fast write rules the layout out, and not too many slow ones are against
// it.
pub spec fn Evidence.allows(self, suspect: Layout, phase: Int) -> Bool {
  limit = @fast_limit else return true
  not rules_out(@measurements, limit, suspect, phase)
    and @tally.is_credible(suspect, phase, count_unexplained(@measurements, limit, suspect, phase))
}

// Returns the candidates that fit the measurements. There are none if each has been ruled out.
pub fn Evidence.fits(self) -> List<Fit> {
  claim every fit in result { layout.layouts.has(fit.candidate.layout) }
  claim every fit in result {
    kept = fit.candidate
    @tally.candidates.has(kept) and @tally.is_credible(kept.layout, kept.phase, kept.unexplained)
  }

  claim every kept in @tally.candidates {
    if @tally.is_credible(kept.layout, kept.phase, kept.unexplained) {
      any fit in result { fit.candidate == kept }
    }
  }

  best = @tally.best() else return []
  usual = @likelihoods_after(best.unexplained, min_likelihood)
  out_of_step = @likelihoods_after(best.unexplained, min_likelihood_out_of_step)
  @tally.candidates.filter_map(candidate => {
    likelihoods = if best.is_out_of_step(candidate.layout, candidate.phase) {
      out_of_step[..]
    } else {
      usual[..]
    }

    Fit { candidate, likelihood: try likelihoods.get(candidate.unexplained - best.unexplained) }
  })
}

// Returns how likely it is that 0, 1, 2 … more of the slow writes were stalls, for as long as
// that's no less than `floor`. The card's rate of stalls isn't known, so this uses Laplace's rule
// of succession, and a noisier card needs more repeats.
fn Evidence.likelihoods_after(self, known_stalls: Size, floor: F64) -> List<F64> {
  claim every stalls in known_stalls..=@measurements.size {
    (stalls - known_stalls >= result.size)
      == are_too_many(known_stalls, stalls, @tally.fast_writes, floor)
  }

  var likelihoods: List<F64> = [1.0], likelihood = 1.0
  for stalls in known_stalls + 1..=@measurements.size {
    invariant every fewer in known_stalls + 1..stalls {
      not (chance(known_stalls, fewer, @tally.fast_writes) < floor)
    }

    likelihood *= F64(stalls) / F64(stalls + @tally.fast_writes + 1)
    prove identical(likelihood, chance(known_stalls, stalls, @tally.fast_writes))
    if likelihood < floor { break }
    likelihoods.push(likelihood)
  }

  likelihoods
}

// Returns each layout that fits, once.
pub fn Evidence.fitting_layouts(self) -> List<Layout> {
  claim every suspect in result { layout.layouts.has(suspect) }
  claim every suspect in layout.layouts {
    result.has(suspect) == any phase in 0..phase_count(suspect) { @allows(suspect, phase) }
  }

  var fitting = @fits().map(fit => fit.candidate.layout)
  fitting.dedup()  // A layout's phases are next to each other.
  fitting
}

// At most one layout fits.
pub spec fn Evidence.is_conclusive(self) -> Bool {
  fitting = @fitting_layouts()
  every suspect in fitting { suspect == fitting[0] }
}

// Whatever the odds come to, a card isn't misjudged without noise, or for a stall or two.
pub proof fn a_few_stalls_never_mislead(
  seen: Evidence,
  limit: Micros,
  hidden: Layout,
  phase: Size,
) {
  require seen.fast_limit == limit, layout.layouts.has(hidden), phase < phase_count(hidden)
  require not rules_out(seen.measurements, limit, hidden, phase)

  spec stalls = count_unexplained(seen.measurements, limit, hidden, phase)
  claim if stalls == 0 or (stalls <= 2 and seen.measurements.size <= 10_000) {
    seen.fitting_layouts().has(hidden)
  }

  if seen.measurements.size <= 10_000 and seen.tally.best() is some(best) {
    two_stalls_are_credible(best.unexplained, stalls, seen.tally.fast_writes)
  }
}

proof fn two_stalls_are_credible(known: Size, stalls: Size, fast_writes: Size) {
  require fast_writes <= 10_000
  claim if stalls <= 2 {
    not are_too_many(known, stalls, fast_writes, 1e-8)
      and not are_too_many(known, stalls, fast_writes, 1e-12)
  }

  prove chance(0, 1, fast_writes) >= 9e-5
  prove chance(1, 2, fast_writes) >= 1.9e-4
}
