// Whether a card is what one of the approved files asks for.
import ./card { Micros }
import ./findings { Comparison }
import ./layout { Layout }
import ./probe { Outcome }

pub type Quickest = Int where it >= 1

// What one approved file asks for. Without a quickest write, any speed will do.
pub data Standard { layout: Layout, quickest: Quickest? = none }

pub data Approved { name: Text, standard: Standard }

// What a probe found. A card that got no writes has no quickest one.
pub data Measured { fitting: List<Layout>, quickest: Micros?, is_damaged: Bool = false }

pub fn Measured.new(outcome: Outcome) -> Measured {
  claim result.fitting == outcome.seen.fitting_layouts()
  claim result.quickest == outcome.seen.quickest()
  claim result.is_damaged == (outcome.damaged_pages.size > 0)

  Measured {
    fitting: outcome.seen.fitting_layouts(),
    quickest: outcome.seen.quickest(),
    is_damaged: not outcome.damaged_pages.is_empty(),
  }
}

// Jitter can double a write, so a smaller gap than this could be noise.
pub fn are_far_apart(one: Int, other: Int) -> Bool {
  proved require one >= 0 and other >= 0
  claim never panics
  claim result == either_is_over_twice(one, other)

  (one - other).abs() > min(one, other)  // Doubling a time from a file could overflow.
}

pub spec fn either_is_over_twice(one: Int, other: Int) -> Bool {
  one > 2 * other or other > 2 * one
}

pub fn compare_speed(quickest: Micros?, approved: Quickest) -> Comparison {
  time = quickest else return :undecided
  if are_far_apart(time, approved) { :different } else { :same }
}

// The standard's layout is the only one that fits, and any speed that it asks for was measured.
pub spec fn Measured.meets(self, standard: Standard) -> Bool {
  if @fitting.size == 0 or any suspect in @fitting { suspect != standard.layout } { return false }
  approved = standard.quickest else return true
  @quickest is some(time) and not either_is_over_twice(time, approved)
}

// Something that the standard asks for has been ruled out.
pub spec fn Measured.differs_from(self, standard: Standard) -> Bool {
  findings.differs(@fitting, standard.layout)
    or (@quickest is some(time)
      and standard.quickest is some(approved)
      and either_is_over_twice(time, approved))
}

pub fn Measured.compare(self, standard: Standard) -> Comparison {
  claim (result is :same) == @meets(standard)
  claim (result is :different) == @differs_from(standard)

  in_layout = findings.compare_layout(@fitting, standard.layout)
  in_speed = compare_speed(@quickest, standard.quickest else return in_layout)
  in_layout.worse(in_speed)
}

// The answer for a card as a whole, from any damage and its comparisons with every approved file.
pub type Verdict = same(approved_name: Text) | different | undecided | damaged

// With no approved file there's nothing to be the same as or to differ from, and so no verdict.
pub fn Measured.verdict(self, approved: [Approved]) -> Verdict {
  proved require approved.size > 0
  claim (result is :damaged) == @is_damaged

  // One file has to be met in full, and the first such file is named.
  claim if not @is_damaged {
    (result is :same(_)) == any file in approved { @meets(file.standard) }
  }

  claim if result is :same(name) {
    any at, file in approved {
      file.name == name
        and @meets(file.standard)
        and every earlier in approved[..at] { not @meets(earlier.standard) }
    }
  }

  claim if not @is_damaged {
    (result is :different) == every file in approved { @differs_from(file.standard) }
  }

  if @is_damaged { return :damaged }
  if approved.first_where(file => @compare(file.standard) is :same) is some(file) {
    return :same(file.name)
  }

  if approved.all(file => @compare(file.standard) is :different) { :different } else { :undecided }
}
