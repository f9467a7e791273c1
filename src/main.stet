// flashprobe CARD... [--approved CARD... | --save FILE] [--budget WRITES] [--verbose | --lot]
//   [--protect MIB]
import cli
import io
import system
import unix { FileInfo }
import ./approval { Approved, Measured }
import ./baseline { Decision }
import ./card { Card, Page }
import ./card_file { Description }
import ./findings
import ./probe { Outcome }
import ./report
import ./sim/simulated { SimulatedCard }
import ./status { Status, status_after, status_of }

// Finds the block size, open-block limit and mapping style of simulated memory cards, from how long
// their writes take.
data Options {
  cards: CardFiles,           // JSON files that describe the cards to simulate
  approved: List<cli.File>,   // a card or a baseline that they may match
  save: cli.File?,            // save what they have in common as a baseline, in a new file
  budget: Size = 8000,        // the most page writes that each card may get
  protect: ProtectedMib = 0,  // write nothing to this many MiB at the start of each card
  verbose: Bool,              // also list every write and its time
  lot: Bool,                  // print one table of verdicts in place of the reports
}
  where not lot or approved.size > 0, "--lot needs --approved",
    not (lot and verbose), "--lot can't be used with --verbose",
    save is none or approved.size == 0, "--save can't be used with --approved"

type CardFiles = List<cli.File> where it.size > 0
type ProtectedMib = Int where 0 <= it <= 1023

Options is cli.Cli {
  cards as "CARD",
  approved as "-a --approved CARD",
  save as "--save FILE",
  budget as "-b --budget WRITES",
  protect as "--protect MIB",
  verbose as "-v --verbose"
}

fn read_options() -> Options { cli.read<Options>("flashprobe") }

// The first page that isn't protected.
fn Options.first_page(self) -> Page { @protect * card.pages_per_mib }

const trouble_code: u8 = 2

// Writes elsewhere can make a card merge a block that it arrived with open, wherever that is.
const protect_warning = "flashprobe: don't pull a card while it's probed, "
  + "since it may rewrite its protected part by itself"

type Trouble { message: Text }

fn load<T: Owned>(file: cli.File, parse: fn([u8]) -> T fails card_file.Invalid) -> T {
  source = io.read(file.path()) catch e { fail Trouble { message: "{e.unquoted()}" } }
  parse(source) catch e { fail Trouble { message: "{file.text()}: {e.message}" } }
}

fn load_card(file: cli.File) -> Description { load(file, source => card_file.parse(source)) }

fn load_approved(file: cli.File) -> Approved {
  Approved { name: file.text(), standard: load(file, source => card_file.parse_approved(source)) }
}

// What a run's files hold. The cards are in the order that they were named.
data Inputs { cards: List<Description>, approved: List<Approved> }

// A mistake in any file stops the run here, before it warns or writes to a card.
fn read_files_and_warn(options: Options) -> Inputs {
  cards = options.cards.map(file => load_card(file))
  approved = options.approved.map(file => load_approved(file))
  if options.protect > 0 and probe.shortage(options.budget, options.first_page()) is none {
    io.print_error(protect_warning)
  }

  Inputs { cards, approved }
}

fn probe_card(description: Description, options: Options) -> Outcome {
  with Card = SimulatedCard(description.hidden, description.timing, description.seed) {
    probe.probe(options.budget, options.first_page())
  }
}

fn print(text: Str) {
  io.write_stdout(text) catch e {
    fail Trouble { message: "the report is incomplete: {e.text()}" }
  }
}

// `at` is the card's position among those that were named.
fn print_report(at: Size, outcome: Outcome, options: Options, approved: [Approved]) {
  name = options.cards[at].text()
  var sections: List<Text> = [report.summary(name, outcome, options.budget, options.protect)]
  sections.append(report.comparisons(Measured(outcome), approved))
  sections.push(report.evidence_section(outcome))
  if options.verbose { sections.push(report.every_write(outcome.seen)) }

  gap = if at == 0 { "" } else { "\n" }
  print(gap + sections.join("\n"))
}

// A baseline needs a free name, in a folder that's there.
fn check_save_name(file: cli.File) {
  name = file.text()
  exists = io.exists(file.path()) catch e { fail Trouble { message: "{name}: {e.reason}" } }
  if exists { fail Trouble { message: "{name}: already exists" } }
  if name.ends_with("/") { fail Trouble { message: "{name}: no such folder" } }

  // The limits list the file and not its folder, so they allow this, and would deny an `io.stat`.
  if FileInfo.open_parent(file.path(), :read) is :failed(reason) {
    fail Trouble { message: "{name}: {reason}" }
  }
}

// Prints each card's report as soon as it's probed.
fn run_reports(options: Options) -> Status {
  Inputs { cards, approved } = read_files_and_warn(options)
  var worst = Status.settled
  for at, description in cards {
    invariant if at == 0 { worst is :settled } else { status_of returned worst }

    outcome = probe_card(description, options)
    print_report(at, outcome, options, approved)
    worst = worst.worse(status_of(Measured(outcome), approved))
  }

  worst
}

// Prints one table, once every card is probed.
fn run_lot(options: Options) -> Status {
  proved require options.approved.size > 0

  Inputs { cards, approved } = read_files_and_warn(options)
  var worst = Status.settled, rows = List<report.LotRow>()
  for at, description in cards {
    invariant if at == 0 { worst is :settled } else { status_of returned worst }

    outcome = probe_card(description, options)
    rows.push(report.lot_row(options.cards[at].text(), outcome, approved))
    worst = worst.worse(status_of(Measured(outcome), approved))
  }

  print(report.lot_table(rows))
  if probe.shortage(options.budget, options.first_page()) is some(shortage) {
    print(report.unprobed_line(shortage))
  }

  worst
}

// Prints each sample's report, and then saves a baseline if they agree.
fn run_save(options: Options, file: cli.File) -> Status {
  check_save_name(file)
  cards = read_files_and_warn(options).cards
  var samples = List<Measured>()
  for at, description in cards {
    outcome = probe_card(description, options)
    print_report(at, outcome, options, approved: [])
    samples.push(Measured(outcome))
  }

  decision = baseline.decide(samples)
  if decision is :save(standard) {
    // This still refuses a file that has appeared since the run began.
    io.save_new(file.path(), card_file.baseline_text(standard)) catch e {
      fail Trouble { message: "the baseline couldn't be saved: {e.unquoted()}" }
    }
  }

  print("\n" + report.baseline_line(decision, file.text()))
  status_after(decision)
}

fn run(options: Options) -> Status {
  // Each card is probed once.
  claim if succeeds { probe.probe.calls.size == options.cards.size }

  // If there's no baseline to decide on, each card is judged, and the worst one decides.
  claim if succeeds { (baseline.decide called) == (options.save is not none) }
  claim if succeeds and options.save is none {
    status_of.calls.size == options.cards.size
      and status_of returned result
      and every status_of returned status { Int(status) <= Int(result) }
  }

  if options.save is some(file) { return run_save(options, file) }
  if options.lot { run_lot(options) } else { run_reports(options) }
}

// The README's exit code for the cards that have been judged, written out apart from `Status`.
spec fn promised_exit_code() -> Int {
  damaged = status_of returned :damaged
  different = status_of returned :different
  undecided = status_of returned :undecided
  if damaged { 4 } else if different { 1 } else if undecided { 3 } else { 0 }
}

// The same, for a run that was asked to save a baseline.
spec fn promised_baseline_code() -> Int {
  damaged = baseline.decide returned :damaged
  differ = baseline.decide returned :samples_differ
  unknown = baseline.decide returned :unknown_property
  if damaged { 4 } else if differ { 1 } else if unknown { 3 } else { 0 }
}

fn main() -> u8 {
  claim cli.read<Options> called
  claim after cli.read<Options>(_, _, _, _, _) returned _ { run called }
  claim before run(options) {
    last cli.read<Options>(_, _, _, _, _) returned given and identical(given, options)
  }

  claim if run returned _ {
    result == if baseline.decide called { promised_baseline_code() } else { promised_exit_code() }
  }

  // A run that was asked for a baseline succeeds only if it has saved one.
  claim if result == 0 {
    after baseline.decide(_) returned _ { io.save_new returned _ }
  }

  claim if run failed _ { result == 2 }

  options = read_options() catch e { return cli.report(e) }
  status = run(options) catch e {
    return io.report(trouble_code, "flashprobe: {system.unquoted_line(e.message)}")
  }

  status.exit_code
}

// The rest of this file is the rules that every kind of run keeps, by subject.

// Probing: a card gets just the budget and the protected part that were asked for.
claim never uses Card except [probe.probe]

claim before probe.probe(budget, first_page) {
  last read_options returned options
    and budget == options.budget
    and first_page * 16 == options.protect * 1024  // Both sides are in KiB.
}

// The warning: if part of a card is protected, it comes before the card gets any write.
claim before SimulatedCard.write(_, _, _) {
  last read_options returned options and (options.protect == 0 or io.print_error returned _)
}

// It comes just once, when every file has been read, and only if a card will be written to.
claim before io.print_error(_) {
  last read_options returned options
    and not io.print_error called
    and options.protect > 0
    and probe.shortage(options.budget, options.protect * card.pages_per_mib) is none
    and load_card.calls.size == options.cards.size
    and load_approved.calls.size == options.approved.size
}

// Judging: a card is judged by its own probe, against every approved file.
claim before status_of(measured, _) {
  last probe.probe returned probed and measured == Measured(probed)
}

claim before status_of(_, approved) {
  last read_options returned options
    and approved.size == options.approved.size
    and every at, named in options.approved {
      any load_approved(file) returned loaded { identical(file, named) and approved[at] == loaded }
    }
}

// Its row or its report is judged just as its exit code is.
claim before status_of(measured, approved) {
  last read_options returned options
    and if options.lot {
      last report.lot_row returned row and row.verdict == measured.verdict(approved)
    } else {
      last report.comparisons(shown, against) returned _
        and shown == measured
        and against == approved
    }
}

// Saving: the name is checked before any sample is probed.
claim before probe.probe(_, _) {
  last read_options returned options
    and (options.save is none
      or (io.exists returned false and FileInfo.open_parent returned :ok(_)))
}

// A baseline is made from every card that was probed, and from nothing else.
claim before baseline.decide(samples) {
  last read_options returned options
    and probe.probe.calls.size == options.cards.size
    and (every probe.probe returned probed { samples.has(Measured(probed)) })
    and every sample in samples {
      any probe.probe returned probed { sample == Measured(probed) }
    }
}

// By then, each sample has had a report, in which it's compared with no file.
claim before baseline.decide(samples) {
  every sample in samples {
    any report.comparisons(shown, against) returned _ { shown == sample and against.size == 0 }
  }
}

// No file is ever replaced, and the only one that's written is a baseline that the samples allow.
claim never uses files except [files.read, io.save_new]

claim before io.save_new(_, bytes, _) {
  last baseline.decide returned :save(standard) and bytes == card_file.baseline_text(standard).bytes
}
