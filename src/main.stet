// flashprobe CARD... [--approved CARD... | --save FILE] [--budget WRITES] [--verbose | --lot]
//   [--protect MIB]
import cli
import io
import system
import unix { FileInfo }
import ./approval { Approved, Measured }
import ./baseline { Decision }
import ./card { Card }
import ./card_file { Description }
import ./findings
import ./probe { Outcome }
import ./report
import ./sim/simulated { SimulatedCard }
import ./status { Status, status_after, status_of }

// Finds the block size, open-block limit and mapping style of simulated memory cards, from how long
// their writes take.
data Options {
  cards: CardFiles,           // JSON files that describe the cards to simulate
  approved: List<cli.File>,   // a card or a baseline that they may match
  save: cli.File?,            // save what they have in common as a baseline, in a new file
  budget: Size = 8000,        // the most page writes that each card may get
  protect: ProtectedMib = 0,  // write nothing to this many MiB at the start of each card
  verbose: Bool,              // also list every write and its time
  lot: Bool,                  // print one table of verdicts in place of the reports
}
  where not lot or approved.size > 0, "--lot needs --approved",
    not (lot and verbose), "--lot can't be used with --verbose",
    save is none or approved.size == 0, "--save can't be used with --approved"

type CardFiles = List<cli.File> where it.size > 0
type ProtectedMib = Int where 0 <= it <= 1023

Options is cli.Cli {
  cards as "CARD",
  approved as "-a --approved CARD",
  save as "--save FILE",
  budget as "-b --budget WRITES",
  protect as "--protect MIB",
  verbose as "-v --verbose"
}

const trouble_code: u8 = 2

// Writes elsewhere can make a card merge a block that it arrived with open, wherever that is.
const protect_warning = "flashprobe: don't pull a card while it's probed, "
  + "since it may rewrite its protected part by itself"

type Trouble { message: Text }

fn load<T: Owned>(file: cli.File, parse: fn([u8]) -> T fails card_file.Invalid) -> T {
  source = io.read(file.path()) catch e { fail Trouble { message: "{e.unquoted()}" } }
  parse(source) catch e { fail Trouble { message: "{file.text()}: {e.message}" } }
}

fn load_card(file: cli.File) -> Description { load(file, source => card_file.parse(source)) }

fn load_approved(file: cli.File) -> Approved {
  Approved { name: file.text(), standard: load(file, source => card_file.parse_approved(source)) }
}

fn report_on(name: Str, outcome: Outcome, approved: [Approved], options: Options) -> Text {
  var sections: List<Text> = [report.summary(name, outcome, options.budget, options.protect)]
  sections.append(report.comparisons(Measured(outcome), approved))
  sections.push(report.evidence_section(outcome.seen, options.budget))
  if options.verbose { sections.push(report.every_write(outcome.seen)) }
  sections.join("\n")
}

fn print(text: Str) {
  io.write_stdout(text) catch e {
    fail Trouble { message: "the report is incomplete: {e.text()}" }
  }
}

// A baseline needs a free name, in a folder that's there.
fn check_save_name(file: cli.File) {
  name = file.text()
  exists = io.exists(file.path()) catch e { fail Trouble { message: "{name}: {e.reason}" } }
  if exists { fail Trouble { message: "{name}: already exists" } }
  if name.ends_with("/") { fail Trouble { message: "{name}: no such folder" } }

  // The limits list the file and not its folder, so they allow this, and would deny an `io.stat`.
  if FileInfo.open_parent(file.path(), :read) is :failed(reason) {
    fail Trouble { message: "{name}: {reason}" }
  }
}

fn save_baseline(file: cli.File, samples: [Measured]) -> Status {
  decision = baseline.decide(samples)
  if decision is :save(standard) {
    // This still refuses a file that has appeared since the run began.
    io.save_new(file.path(), card_file.baseline_text(standard)) catch e {
      fail Trouble { message: "the baseline couldn't be saved: {e.unquoted()}" }
    }
  }

  print("\n" + report.baseline_line(decision, file.text()))
  status_after(decision)
}

claim never uses Card except [probe.probe]

// No file is ever replaced, and the only one that's written is a baseline that the samples allow.
claim never uses files except [files.read, io.save_new]

claim before io.save_new(_, bytes, _) {
  last baseline.decide returned :save(standard) and bytes == card_file.baseline_text(standard).bytes
}

fn run(options: Options) -> Status {
  claim before probe.probe(budget, _) { budget == options.budget }

  // Every card's protected part is just what was asked for. Both sides are in KiB.
  claim before probe.probe(_, first_page) { first_page * 16 == options.protect * 1024 }

  // If part of a card is protected, the warning comes before the card gets any write.
  claim before SimulatedCard.write(_, _, _) { options.protect == 0 or io.print_error returned _ }

  // It comes just once, when every file has been read, and only if a card will be written to.
  claim io.print_error.calls.size <= 1
  claim before io.print_error(_) {
    options.protect > 0
      and probe.is_possible(options.budget, options.protect * card.pages_per_mib)
      and load_card.calls.size == options.cards.size
      and load_approved.calls.size == options.approved.size
  }

  // Each card is probed once, and judged against every approved file.
  claim if succeeds { probe.probe.calls.size == options.cards.size }
  claim if succeeds { status_of.calls.size == options.cards.size }
  claim before status_of(measured, _) {
    last probe.probe returned probed and measured == Measured(probed)
  }

  claim before status_of(_, approved) {
    approved.size == options.approved.size and every at, named in options.approved {
      any load_approved(file) returned loaded { identical(file, named) and approved[at] == loaded }
    }
  }

  // A card's row or its report is judged just as its exit code is.
  claim before status_of(measured, approved) {
    if options.lot {
      last report.lot_row returned row and row.verdict == measured.verdict(approved)
    } else {
      last report.comparisons(shown, against) returned _
        and shown == measured
        and against == approved
    }
  }

  claim before probe.probe(_, _) {
    options.save is none or (io.exists returned false and FileInfo.open_parent returned :ok(_))
  }

  // A baseline is made from every card that was probed, and from nothing else.
  claim before baseline.decide(samples) {
    probe.probe.calls.size == options.cards.size
      and (every probe.probe returned probed { samples.has(Measured(probed)) })
      and every sample in samples {
        any probe.probe returned probed { sample == Measured(probed) }
      }
  }

  claim if succeeds { (baseline.decide called) == (options.save is not none) }

  // If there's no baseline to decide on, the worst card decides.
  claim if succeeds and options.save is none { status_of returned result }
  claim if succeeds and options.save is none {
    every status_of returned status { Int(status) <= Int(result) }
  }

  // A mistake in any file stops the run before a card is written to.
  if options.save is some(file) { check_save_name(file) }
  descriptions = options.cards.map(file => load_card(file))
  approved = options.approved.map(file => load_approved(file))

  first_page = options.protect * card.pages_per_mib
  will_probe = probe.is_possible(options.budget, first_page)
  if will_probe and options.protect > 0 { io.print_error(protect_warning) }

  var worst = Status.settled, lot = List<report.LotRow>(), samples = List<Measured>()
  for at, description in descriptions {
    invariant if at == 0 { worst is :settled } else { status_of returned worst }

    outcome = with Card = SimulatedCard(description.hidden, description.timing, description.seed) {
      probe.probe(options.budget, first_page)
    }

    name = options.cards[at].text()
    if options.lot {
      lot.push(report.lot_row(name, outcome, approved))
    } else {
      gap = if at == 0 { "" } else { "\n" }
      print(gap + report_on(name, outcome, approved, options))
    }

    measured = Measured(outcome)
    status = status_of(measured, approved)
    if Int(status) > Int(worst) { worst = status }
    if options.save is not none { samples.push(measured) }
  }

  if options.lot {
    print(report.lot_table(lot))
    if not will_probe { print(report.unprobed_line(options.budget)) }
  }

  if options.save is some(file) { save_baseline(file, samples) } else { worst }
}

// The README's exit code for the cards that have been judged, written out apart from `Status`.
spec fn promised_exit_code() -> Int {
  damaged = status_of returned :damaged
  different = status_of returned :different
  undecided = status_of returned :undecided
  if damaged { 4 } else if different { 1 } else if undecided { 3 } else { 0 }
}

// The same, for a run that was asked to save a baseline.
spec fn promised_baseline_code() -> Int {
  damaged = baseline.decide returned :damaged
  differ = baseline.decide returned :samples_differ
  unknown = baseline.decide returned :unknown_property
  if damaged { 4 } else if differ { 1 } else if unknown { 3 } else { 0 }
}

fn main() -> u8 {
  claim cli.read<Options> called
  claim after cli.read<Options>(_, _, _, _, _) returned _ { run called }
  claim before run(options) {
    last cli.read<Options>(_, _, _, _, _) returned given and identical(given, options)
  }

  claim if run returned _ {
    result == if baseline.decide called { promised_baseline_code() } else { promised_exit_code() }
  }

  // A run that was asked for a baseline succeeds only if it has saved one.
  claim if result == 0 {
    after baseline.decide(_) returned _ { io.save_new returned _ }
  }

  claim if run failed _ { result == 2 }

  options = cli.read<Options>("flashprobe") catch e { return cli.report(e) }
  status = run(options) catch e {
    return io.report(trouble_code, "flashprobe: {system.unquoted_line(e.message)}")
  }

  status.exit_code
}
