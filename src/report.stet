// Words what a probe found, and the evidence for it.
import printf
import unicode { Align }
import ./approval { Approved, Measured, Standard, Verdict }
import ./card
import ./evidence { Candidate, Evidence, Fit }
import ./baseline { Decision }
import ./findings { Comparison, Property }
import ./layout
import ./patterns { Pattern }
import ./planner
import ./probe { Outcome, Shortage }
import ./regions

// The text may have a file's name in it, whose control characters mustn't reach the terminal.
fn escaped_line(text: Str) -> Text { "{printf.replace_control_chars(text)}\n" }

fn section(title: Str, body: Str) -> Text {
  escaped_line(title) + body.lines().map(line => "  {line}\n").join("")
}

fn milliseconds(time: Int) -> Text { "{time / 1000}.{(time % 1000).zero_pad(3)} ms" }

pub fn summary(name: Str, outcome: Outcome, budget: Size, protected_mib: Size) -> Text {
  fitting = outcome.seen.fitting_layouts()
  var rows =
    Property.all.map(property => row(property.title, property.describe(property.finding(fitting))))

  rows.push(row("writes", "{outcome.writes} of a budget of {budget}"))
  rows.push(row("contents", contents(outcome)))
  if protected_mib > 0 { rows.push(row("protected", "the first {protected_mib} MiB")) }
  section("Card {name}", unicode.format_table(rows, []))
}

fn row(label: Str, value: Str) -> List<Text> { [label, value] }

fn contents(outcome: Outcome) -> Text {
  claim result.starts_with("as they were") == (outcome.damaged_pages.size == 0)

  damaged = outcome.damaged_pages
  if damaged.is_empty() {
    return "as they were ({outcome.pages_written} pages read back)"
  }

  "NOT RESTORED in these pages: {damaged.map(page => "{page}").join(", ")}"
}

fn quickest_text(measured: Measured) -> Text {
  milliseconds(measured.quickest else return "unknown")
}

fn change(comparison: Comparison, expected: Str, found: Str) -> Text {
  match comparison {
    :same => "same"
    :undecided => "can't tell whether it's {expected}"
    :different => "was {expected}, now {found}"
  }
}

pub fn comparisons(measured: Measured, approved: [Approved]) -> List<Text> {
  var sections = approved.map(file => differences(file.name, file.standard, measured))

  // A lone comparison's headline is the card's verdict, unless the card is damaged.
  if approved.size >= 2 or (approved.size == 1 and measured.is_damaged) {
    sections.push(overall(measured.verdict(approved)))
  }

  sections
}

table comparison_word(comparison: Comparison) -> Str {
  :same      => "SAME"
  :undecided => "UNDECIDED"
  :different => "DIFFERENT"
}

table verdict_word(verdict: Verdict) -> Str {
  :same(_)   => comparison_word(:same)
  :undecided => comparison_word(:undecided)
  :different => comparison_word(:different)
  :damaged   => "DAMAGED"
}

fn overall(verdict: Verdict) -> Text {
  matched = if verdict is :same(name) { " as {name}" } else { "" }
  escaped_line("Overall: {verdict_word(verdict)}{matched}")
}

pub fn differences(approved_name: Str, standard: Standard, measured: Measured) -> Text {
  var rows = List<List<Text>>()
  for property in Property.all {
    comparison = property.compare(measured.fitting, standard.layout)
    expected = property.value_in(standard.layout).text()
    found = property.describe(property.finding(measured.fitting))
    rows.push(row(property.title, change(comparison, expected, found)))
  }

  if standard.quickest is some(approved) {
    comparison = approval.compare_speed(measured.quickest, approved)
    rows.push(
      row("quickest write", change(comparison, milliseconds(approved), quickest_text(measured)))
    )
  }

  headline = comparison_word(measured.compare(standard))
  section("Compared with {approved_name}: {headline}", unicode.format_table(rows, []))
}

pub data LotRow {
  name: Text,
  verdict: Verdict,
  cells: List<Text>,  // for the columns from "mapping" on
}

pub fn lot_row(name: Str, outcome: Outcome, approved: [Approved]) -> LotRow {
  proved require approved.size > 0
  claim result.verdict == Measured(outcome).verdict(approved)

  measured = Measured(outcome)
  var cells = Property.all.map(property => {
    property.finding(measured.fitting).value()?.text() else "unknown"
  })

  cells.push(quickest_text(measured))
  cells.push("{outcome.writes}")
  LotRow { name, verdict: measured.verdict(approved), cells }
}

pub fn lot_table(lot: [LotRow]) -> Text {
  var rows: List<List<Text>> = [
    ["card", "verdict", "matches", "mapping", "block", "open", "quickest", "writes"],
  ]

  for it in lot {
    matched: Text = if it.verdict is :same(name) { name } else { "-" }
    start: List<Text> = [it.name, verdict_word(it.verdict), matched]
    rows.push(start + it.cells)
  }

  same = lot.count(it => it.verdict is :same(_))
  different = lot.count(it => it.verdict is :different)
  undecided = lot.count(it => it.verdict is :undecided)
  damaged = lot.count(it => it.verdict is :damaged)
  tally = "{same} same, {different} different, {undecided} undecided, {damaged} damaged"
  unicode.format_table(rows, []) + "Lot of {lot.size}: {tally}\n"
}

pub fn baseline_line(decision: Decision, name: Str) -> Text {
  match decision {
    :damaged => "No baseline saved: a sample is damaged\n"
    :samples_differ => "No baseline saved: the samples differ\n"
    :unknown_property => "No baseline saved: a property is unknown\n"
    :save(_) => escaped_line("Saved the baseline to {name}")
  }
}

fn unmet_need(shortage: Shortage) -> Text {
  match shortage {
    :writes => "{planner.opening_writes} writes"
    :room => "{regions.min_free_pages / card.pages_per_mib} MiB that isn't protected"
  }
}

pub fn unprobed_line(shortage: Shortage) -> Text {
  "No card was probed, since probing takes at least {unmet_need(shortage)}.\n"
}

pub fn evidence_section(outcome: Outcome) -> Text {
  if outcome.shortage is some(shortage) {
    return section("Evidence", "None, since probing takes at least {unmet_need(shortage)}.")
  }

  seen = outcome.seen
  fast_limit = seen.fast_limit else panic("a probe's opening writes set the limit")
  var rows: List<List<Text>> = [["write", "tries", "slow", "median", "always slow if"]]
  for pattern in patterns.informative {
    times = seen.measurements.filter(it => it.write.pattern == pattern).map(it => it.time).sorted()
    if times.is_empty() { continue }
    slow = times.count(time => time > fast_limit)
    median = milliseconds(times[(times.size - 1) / 2])
    rows.push([describe(pattern), "{times.size}", "{slow}", median, slow_condition(pattern)])
  }

  table = unicode.format_table(rows, [:left, :right, :right, :right])
  section("Evidence (slow is over {milliseconds(fast_limit)})", table + explain_best_fit(seen))
}

pub fn every_write(seen: Evidence) -> Text {
  var rows: List<List<Text>> = [["write", "page", "time", "", "pattern"]]
  for index, it in seen.measurements {
    mark = if seen.fast_limit is some(limit) and it.time > limit { "slow" } else { "" }
    pattern = describe(it.write.pattern)
    rows.push(["{index + 1}", "{it.write.page}", milliseconds(it.time), mark, pattern])
  }

  section("Every write", unicode.format_table(rows, [:right, :right, :right]))
}

fn describe(pattern: Pattern) -> Text {
  match pattern {
    :warm_up => "warm-up"
    :next_page => "the next page"
    :same_page => "the same page again"
    :new_region => "a new region"
    :come_back(others) => "back after {others.with_noun("other region", "other regions")}"
    :straddle(size) => "across an edge at {layout.size_text(size)}"
  }
}

fn slow_condition(pattern: Pattern) -> Text {
  match pattern {
    :warm_up | :next_page => ""
    :same_page => "mapping is block"
    :new_region => "mapping is block or hybrid"
    :come_back(others) => "limit is at most {others}"
    :straddle(size) => "block size divides {layout.size_text(size)}"
  }
}

// Says what the table of patterns can't: how often a page-mapped card erases, and which slow writes
// the best candidate takes for noise.
fn explain_best_fit(seen: Evidence) -> Text {
  fits = seen.fits()
  best = fits.min_by(fit => fit.candidate.unexplained)?.candidate
    else return "Every candidate needed some write to be slow that was fast.\n"

  if best.layout.mapping is not :page { return noise_line(best) }
  smaller_blocks_line(fits) + erase_rhythm_line(best, seen) + noise_line(best)
}

// Says which page-mapped layouts are too small, if any are. A smaller block explains about as many
// slow writes or more, so only a fast one can drop it.
fn smaller_blocks_line(fits: [Fit]) -> Text {
  smallest = fits
      .filter(fit => fit.candidate.layout.mapping is :page)
      .map(fit => fit.candidate.layout.block_pages)
      .min()
    else panic("the best fit is page-mapped")

  if smallest == layout.min_block_pages { return "" }
  "A page-mapped card with blocks under {layout.size_text(smallest)} "
    + "would have erased at one of the fast writes.\n"
}

// Says how often a page-mapped candidate erased, if it did so at least twice.
fn erase_rhythm_line(best: Candidate, seen: Evidence) -> Text {
  var erases = List<Int>()
  for index, it in seen.measurements {
    if it.write.pattern is not :warm_up and best.expects_slow(index, it.write) {
      erases.push(index)
    }
  }

  if erases.size < 2 { return "" }
  "One write in every {best.layout.block_pages} was slow, {erases.size} times running "
    + "from write {erases[0] + 1}, as if it began a new block.\n"
}

fn noise_line(best: Candidate) -> Text {
  stalls = best.unexplained.with_noun("slow write", "slow writes")
  "The best fit leaves {stalls} unexplained, as noise.\n"
}
