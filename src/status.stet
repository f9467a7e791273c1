// How a card or a baseline turned out, and the exit code for that.
import ./approval { Approved, Measured }
import ./baseline { Decision }
import ./findings

// In order from best to worst. A run exits with the code of its worst card.
pub table Status | exit_code: u8 {
  settled        | 0
  undecided      | 3
  different      | 1
  damaged        | 4
}

pub fn Status.worse(self, other: Status) -> Status {
  if Int(other) > Int(self) { other } else { self }
}

pub fn status_of(measured: Measured, approved: [Approved]) -> Status {
  // Damage is reported whatever was found.
  claim (result is :damaged) == measured.is_damaged

  // A sound card is settled exactly when one layout fits, and it meets an approved file if there
  // are any.
  claim if result is not :damaged {
    fits = measured.fitting
    (result is :settled)
      == (fits.size > 0
        and (every suspect in fits { suspect == fits[0] })
        and (approved.size == 0 or any file in approved { measured.meets(file.standard) }))
  }

  claim if result is not :damaged {
    (result is :different)
      == (approved.size > 0 and every file in approved { measured.differs_from(file.standard) })
  }

  // Without an approved file a card has no verdict, and it's enough that its layout was found.
  if approved.is_empty() {
    if measured.is_damaged { return :damaged }
    return if findings.is_all_found(measured.fitting) { :settled } else { :undecided }
  }

  match measured.verdict(approved) {
    :same(_) => :settled
    :undecided => :undecided
    :different => :different
    :damaged => :damaged
  }
}

pub table status_after(decision: Decision) -> Status {
  :save(_)          => :settled
  :unknown_property => :undecided
  :samples_differ   => :different
  :damaged          => :damaged
}
