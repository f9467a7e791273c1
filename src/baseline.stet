// Decides whether samples of one product agree well enough to stand for it.
import ./approval { Measured, Quickest, Standard }
import ./card { Micros }
import ./findings { Property, Value }

pub type Decision = save(Standard) | damaged | samples_differ | unknown_property

spec fn has_value(sample: Measured, property: Property, value: Value) -> Bool {
  sample.fitting.size > 0
    and every suspect in sample.fitting { property.value_in(suspect) == value }
}

spec fn conflict_in(one: Measured, other: Measured, property: Property) -> Bool {
  if one.fitting.size == 0 or other.fitting.size == 0 { return false }
  (first, second) = (property.value_in(one.fitting[0]), property.value_in(other.fitting[0]))
  has_value(one, property, first) and has_value(other, property, second) and first != second
}

spec fn conflict_in_speed(one: Measured, other: Measured) -> Bool {
  one.quickest is some(slower) and other.quickest is some(quicker) and slower > 2 * quicker
}

spec fn conflict(one: Measured, other: Measured) -> Bool {
  conflict_in_speed(one, other)
    or any property in Property.all { conflict_in(one, other, property) }
}

spec fn is_known(sample: Measured) -> Bool {
  sample.quickest is not none
    and sample.fitting.size > 0
    and every suspect in sample.fitting { suspect == sample.fitting[0] }
}

pub fn decide(samples: [Measured]) -> Decision {
  require samples.size > 0

  // The first reason that applies is given.
  claim (result is :damaged) == any sample in samples { sample.is_damaged }
  claim if result is not :damaged {
    (result is :samples_differ) == any one in samples {
      any other in samples { conflict(one, other) }
    }
  }

  claim if result is :save(_) | :unknown_property {
    (result is :save(_)) == every sample in samples { is_known(sample) }
  }

  // A baseline never turns away one of its own samples.
  claim if result is :save(standard) {
    every sample in samples { not sample.is_damaged and sample.meets(standard) }
  }

  // Its time was measured, and no sample was quicker.
  claim if result is :save(standard) {
    standard.quickest is some(quickest)
      and (any sample in samples { sample.quickest == quickest })
      and every sample in samples { sample.quickest is some(time) and quickest <= time }
  }

  if samples.any(sample => sample.is_damaged) { return :damaged }
  if differ_in_speed(samples) or Property.all.any(property => differ_in(samples, property)) {
    return :samples_differ
  }

  if samples.any(sample => sample.quickest is none or not findings.is_all_found(sample.fitting)) {
    return :unknown_property
  }

  time = quickest_of(samples) else panic("every sample has a quickest write")
  quickest = Quickest.of(time) else panic("a write took no time")
  :save(Standard { layout: samples[0].fitting[0], quickest })
}

fn quickest_of(samples: [Measured]) -> Micros? {
  samples.filter_map(sample => sample.quickest).min()
}

fn differ_in_speed(samples: [Measured]) -> Bool {
  claim result == any one in samples {
    any other in samples { conflict_in_speed(one, other) }
  }

  quickest = quickest_of(samples) else return false
  samples.any(sample => sample.quickest is some(time) and approval.are_far_apart(time, quickest))
}

fn differ_in(samples: [Measured], property: Property) -> Bool {
  claim result == any one in samples {
    any other in samples { conflict_in(one, other, property) }
  }

  found = samples.filter_map(sample => property.finding(sample.fitting).value())
  found.any(value => value != found[0])
}
