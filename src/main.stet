// flashprobe CARD... [--budget WRITES]
import cli
import io
import system
import ./card { Card }
import ./card_file { Description }
import ./findings { Property }
import ./probe { Outcome }
import ./report
import ./sim/simulated { SimulatedCard }

// Finds the block size, open-block limit and mapping style of simulated memory cards, from how long
// their writes take.
data Options {
  cards: CardFiles,     // JSON files that describe the cards to simulate
  budget: Size = 3000,  // the most page writes that each card may get
}

type CardFiles = List<cli.File> where it.size > 0

Options is cli.Cli { cards as "CARD", budget as "-b --budget WRITES" }

// A run exits with the code of whichever card comes last in this table.
table Status | exit_code: u8 {
  settled    | 0
  undecided  | 3
  damaged    | 4
}

const trouble_code: u8 = 2

type Trouble { message: Text }

fn load(file: cli.File) -> Description {
  source = io.read(file.path()) catch e { fail Trouble { message: "{e.unquoted()}" } }
  card_file.parse(source) catch e { fail Trouble { message: "{file.text()}: {e.message}" } }
}

fn status_of(outcome: Outcome) -> Status {
  if not outcome.damaged_pages.is_empty() { return :damaged }
  fitting = outcome.seen.fitting_layouts()
  if Property.all.all(it => it.finding(fitting) is :found(_)) { :settled } else { :undecided }
}

fn run(options: Options) -> Status {
  // A mistake in any file stops the run before a card is written to.
  descriptions = options.cards.map(file => load(file))

  var worst = Status.settled
  for at, description in descriptions {
    outcome = with Card = SimulatedCard(description.hidden, description.timing, description.seed) {
      probe.probe(options.budget)
    }

    sections = [
      report.summary(options.cards[at].text(), outcome, options.budget),
      report.evidence_section(outcome.seen),
    ]

    gap = if at == 0 { "" } else { "\n" }
    io.write_stdout(gap + sections.join("\n")) catch e {
      fail Trouble { message: "the report is incomplete: {e.text()}" }
    }

    status = status_of(outcome)
    if Int(status) > Int(worst) { worst = status }
  }

  worst
}

fn main() -> u8 {
  options = cli.read<Options>("flashprobe") catch e { return cli.report(e) }
  status = run(options) catch e {
    return io.report(trouble_code, "flashprobe: {system.unquoted_line(e.message)}")
  }

  status.exit_code
}
