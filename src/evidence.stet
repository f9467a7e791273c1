// Weighs timed writes against every layout that a card could have.
//
// Noise only ever delays a write. So one fast write rules out each candidate that needed it to be
// slow, but a slow write may be a stall, and only counts against those that expected a fast one.
import ./card { Micros }
import ./layout { Layout }
import ./regions { Write }

// Nothing is judged until this many `next_page` writes have shown how quick the card can be.
pub const calibration_writes = 28

// A candidate still fits unless the best one is a hundred million times as likely. A run makes many
// comparisons, and at a million to one, the noisiest cards were sometimes misjudged.
const min_likelihood = 1e-8

pub data Measurement { write: Write, time: Micros }

// A page-mapped card erases once in each `block_pages` writes, and `phase` says at which of them.
pub data Candidate { layout: Layout, phase: Size = 0, unexplained: Size = 0 }

// The likelihood is relative to the best candidate's.
pub data Fit { candidate: Candidate, likelihood: F64 }

pub type Evidence {
  pub readonly measurements: List<Measurement> = [],
  pub readonly fast_limit: Micros? = none,  // A write that takes any longer is slow.
  candidates: List<Candidate>,              // those that no fast write has ruled out
  fast_writes: Size = 0,
}

pub fn Evidence.new() -> Evidence {
  var candidates = List<Candidate>()
  for suspect in layout.layouts {
    for phase in 0..phase_count(suspect) { candidates.push(Candidate { layout: suspect, phase }) }
  }

  Evidence { candidates }
}

pub fn phase_count(suspect: Layout) -> Size {
  if suspect.mapping is :page { suspect.block_pages } else { 1 }
}

// `index` is the number of writes that came before this one.
pub fn Candidate.expects_slow(self, index: Size, write: Write) -> Bool {
  if @layout.mapping is :page { return index % @layout.block_pages == @phase }
  write.pattern.slows(@layout)
}

// Jitter can double a plain write, and an erase adds more than three of them.
fn fast_limit_for(quickest: Micros) -> Micros { 2 * quickest }

// Takes every write that the card gets, in order.
pub fn Evidence.add(edit self, measurement: Measurement) {
  @measurements.push(measurement)
  if @fast_limit is some(limit) { return @weigh(@measurements.size - 1, limit) }
  if @measurements.count(it => it.write.pattern is :next_page) < calibration_writes { return }

  quickest = @measurements.min_by(it => it.time) else panic("a measurement was just added")
  limit = fast_limit_for(quickest.time)
  @fast_limit = limit
  for index in 0..@measurements.size { @weigh(index, limit) }
}

fn Evidence.weigh(edit self, index: Size, fast_limit: Micros) {
  Measurement { write, time } = @measurements[index]
  if write.pattern is :warm_up { return }

  if time <= fast_limit {
    @fast_writes += 1
    @candidates.retain(candidate => not candidate.expects_slow(index, write))
  } else {
    for edit candidate in @candidates {
      if not candidate.expects_slow(index, write) { candidate.unexplained += 1 }
    }
  }
}

// Returns the candidates that fit the measurements. There are none if each has been ruled out.
pub fn Evidence.fits(self) -> List<Fit> {
  best = @candidates.min_by(candidate => candidate.unexplained) else return []
  likelihoods = @likelihoods_after(best.unexplained)
  @candidates.filter_map(candidate => Fit {
    candidate,
    likelihood: try likelihoods.get(candidate.unexplained - best.unexplained),
  })
}

// Returns how likely it is that 0, 1, 2 … more of the slow writes were stalls, for as long as
// that's credible. The card's rate of stalls isn't known, so this uses Laplace's rule of
// succession, and a noisier card needs more repeats.
fn Evidence.likelihoods_after(self, known_stalls: Size) -> List<F64> {
  var likelihoods: List<F64> = [1.0], likelihood = 1.0
  for stalls in known_stalls + 1..=@measurements.size {
    likelihood *= F64(stalls) / F64(stalls + @fast_writes + 1)
    if likelihood < min_likelihood { break }
    likelihoods.push(likelihood)
  }

  likelihoods
}

// Returns each layout that fits, once.
pub fn Evidence.fitting_layouts(self) -> List<Layout> {
  var fitting = @fits().map(fit => fit.candidate.layout)
  fitting.dedup()  // A layout's phases are next to each other.
  fitting
}
