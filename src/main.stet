// flashprobe CARD... [--approved CARD] [--budget WRITES] [--verbose]
import cli
import io
import system
import ./approval { Measured, Standard }
import ./card { Card }
import ./card_file { Description }
import ./findings
import ./probe { Outcome }
import ./report
import ./sim/simulated { SimulatedCard }

// Finds the block size, open-block limit and mapping style of simulated memory cards, from how long
// their writes take.
data Options {
  cards: CardFiles,     // JSON files that describe the cards to simulate
  approved: cli.File?,  // the card whose layout they should have
  budget: Size = 3000,  // the most page writes that each card may get
  verbose: Bool,        // also list every write and its time
}

type CardFiles = List<cli.File> where it.size > 0

Options is cli.Cli {
  cards as "CARD",
  approved as "-a --approved CARD",
  budget as "-b --budget WRITES",
  verbose as "-v --verbose"
}

// In order from best to worst. A run exits with the code of its worst card.
table Status | exit_code: u8 {
  settled    | 0
  undecided  | 3
  different  | 1
  damaged    | 4
}

const trouble_code: u8 = 2

type Trouble { message: Text }

fn load<T: Owned>(file: cli.File, parse: fn([u8]) -> T fails card_file.Invalid) -> T {
  source = io.read(file.path()) catch e { fail Trouble { message: "{e.unquoted()}" } }
  parse(source) catch e { fail Trouble { message: "{file.text()}: {e.message}" } }
}

fn load_card(file: cli.File) -> Description { load(file, source => card_file.parse(source)) }

fn load_approved(file: cli.File) -> Standard {
  load(file, source => card_file.parse_approved(source))
}

fn status_of(outcome: Outcome, approved: Standard?) -> Status {
  // Damage is reported whatever was found.
  claim (result is :damaged) == (outcome.damaged_pages.size > 0)

  // A sound card is settled exactly when one layout fits, and it meets any approved file.
  claim if result is not :damaged {
    fits = outcome.seen.fitting_layouts()
    (result is :settled) == match approved {
      some(standard) => Measured(outcome.seen).meets(standard)
      none => fits.size > 0 and every suspect in fits { suspect == fits[0] }
    }
  }

  claim if result is not :damaged {
    (result is :different)
      == (approved is some(standard) and Measured(outcome.seen).differs_from(standard))
  }

  if not outcome.damaged_pages.is_empty() { return :damaged }
  measured = Measured(outcome.seen)
  if approved is some(standard) {
    return match measured.compare(standard) {
      :same => :settled
      :undecided => :undecided
      :different => :different
    }
  }

  if findings.is_all_found(measured.fitting) { :settled } else { :undecided }
}

fn report_on(name: Str, outcome: Outcome, approved: Standard?, options: Options) -> Text {
  var sections: List<Text> = [report.summary(name, outcome, options.budget)]
  if options.approved is some(file) and approved is some(standard) {
    sections.push(report.differences(file.text(), standard, Measured(outcome.seen)))
  }

  sections.push(report.evidence_section(outcome.seen))
  if options.verbose { sections.push(report.every_write(outcome.seen)) }
  sections.join("\n")
}

claim never uses Card except [probe.probe]

fn run(options: Options) -> Status {
  claim before probe.probe(budget) { budget == options.budget }

  // Each card is probed once, and judged against the approved card's file if there is one.
  claim if succeeds { probe.probe.calls.size == options.cards.size }
  claim if succeeds { status_of.calls.size == options.cards.size }
  claim before status_of(outcome, _) {
    last probe.probe returned probed and identical(probed, outcome)
  }

  claim before status_of(_, approved) {
    match options.approved {
      some(named) => any load_approved(file) returned loaded {
        identical(file, named) and approved == loaded
      }
      none => approved is none
    }
  }

  // The worst card decides.
  claim if succeeds { status_of returned result }
  claim if succeeds {
    every status_of returned status { Int(status) <= Int(result) }
  }

  // A mistake in any file stops the run before a card is written to.
  descriptions = options.cards.map(file => load_card(file))
  approved = options.approved.map(file => load_approved(file))

  var worst = Status.settled
  for at, description in descriptions {
    outcome = with Card = SimulatedCard(description.hidden, description.timing, description.seed) {
      probe.probe(options.budget)
    }

    gap = if at == 0 { "" } else { "\n" }
    io.write_stdout(gap + report_on(options.cards[at].text(), outcome, approved, options)) catch e {
      fail Trouble { message: "the report is incomplete: {e.text()}" }
    }

    status = status_of(outcome, approved)
    if Int(status) > Int(worst) { worst = status }
  }

  worst
}

// The README's exit code for the cards that have been judged, written out apart from `Status`.
spec fn promised_exit_code() -> Int {
  damaged = status_of returned :damaged
  different = status_of returned :different
  undecided = status_of returned :undecided
  if damaged { 4 } else if different { 1 } else if undecided { 3 } else { 0 }
}

fn main() -> u8 {
  claim cli.read<Options> called
  claim after cli.read<Options>(_, _, _, _, _) returned _ { run called }
  claim before run(options) {
    last cli.read<Options>(_, _, _, _, _) returned given and identical(given, options)
  }

  claim if run returned _ { result == promised_exit_code() }
  claim if run failed _ { result == 2 }

  options = cli.read<Options>("flashprobe") catch e { return cli.report(e) }
  status = run(options) catch e {
    return io.report(trouble_code, "flashprobe: {system.unquoted_line(e.message)}")
  }

  status.exit_code
}
