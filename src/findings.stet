// What the layouts that fit say about each property of a card.
import ./layout { BlockPages, Layout, Mapping, OpenLimit }

pub table Property | title: Str {
  mapping          | "mapping style"
  block_size       | "block size"
  open_limit       | "open-block limit"
}

pub type Value = style(Mapping) | size(BlockPages) | limit(OpenLimit) | unlimited

// An unknown property has several values that fit, or none at all.
pub type Finding = found(Value) | unknown(List<Value>)

pub fn Finding.value(self) -> Value? {
  if self is :found(value) { value } else { none }
}

pub fn Property.value_in(self, suspect: Layout) -> Value {
  match self {
    :mapping => :style(suspect.mapping)
    :block_size => :size(suspect.block_pages)
    :open_limit => if suspect.open_limit is some(limit) { :limit(limit) } else { :unlimited }
  }
}

pub fn Property.finding(self, fitting: [Layout]) -> Finding {
  // A value is reported exactly when some layout fits, and all those that fit have that value.
  claim if result is :found(value) {
    fitting.size > 0 and every suspect in fitting { @value_in(suspect) == value }
  }

  claim if result is :unknown(_) and fitting.size > 0 {
    any suspect in fitting { @value_in(suspect) != @value_in(fitting[0]) }
  }

  // An unknown property lists the values that fit, and no others.
  claim if result is :unknown(values) {
    (every suspect in fitting { values.has(@value_in(suspect)) }) and every value in values {
      any suspect in fitting { @value_in(suspect) == value }
    }
  }

  var values = List<Value>()
  for suspect in fitting {
    value = @value_in(suspect)
    if not values.has(value) { values.push(value) }
  }

  if values.size == 1 { :found(values[0]) } else { :unknown(values) }
}

pub fn is_all_found(fitting: [Layout]) -> Bool {
  claim result == (fitting.size > 0 and every suspect in fitting { suspect == fitting[0] })

  Property.all.all(property => property.finding(fitting) is :found(_))
}

// How a card stands against one approved file, or one thing in it, in order from best to worst. An
// `approval.Verdict` is the answer for the card as a whole.
pub type Comparison = same | undecided | different

pub fn Comparison.worse(self, other: Comparison) -> Comparison {
  if Int(other) > Int(self) { other } else { self }
}

// An unknown property is still different if the approved value has been ruled out.
pub fn Property.compare(self, fitting: [Layout], approved: Layout) -> Comparison {
  expected = @value_in(approved)
  match @finding(fitting) {
    :found(value) => if value == expected { :same } else { :different }
    :unknown(values) => if values.is_empty() or values.has(expected) {
      :undecided
    } else {
      :different
    }
  }
}

// Some layouts fit, and in one property none of them is like the approved one.
pub spec fn differs(fitting: [Layout], approved: Layout) -> Bool {
  if fitting.size == 0 { return false }
  (every suspect in fitting { suspect.mapping != approved.mapping })
    or (every suspect in fitting { suspect.block_pages != approved.block_pages })
    or every suspect in fitting { suspect.open_limit != approved.open_limit }
}

pub fn compare_layout(fitting: [Layout], approved: Layout) -> Comparison {
  // The layout is the same exactly when the approved one is the only one that fits.
  claim (result is :same) == (fitting.size > 0 and every suspect in fitting { suspect == approved })

  claim (result is :different) == differs(fitting, approved)

  // A supplier is never accused while the card could still be the approved one.
  claim if fitting.has(approved) { result is not :different }

  var worst = Comparison.same
  for property in Property.all { worst = worst.worse(property.compare(fitting, approved)) }

  worst
}

pub fn Value.text(self) -> Text {
  match self {
    :style(mapping) => mapping.name
    :size(pages) => layout.size_text(pages)
    :limit(limit) => "{limit}"
    :unlimited => "no limit"
  }
}

pub fn Property.describe(self, finding: Finding) -> Text {
  match finding {
    :found(value) => value.text()
    :unknown([]) => "unknown (no candidate fits)"
    :unknown(values) => "unknown (could be {@list_values(values)})"
  }
}

// Lists the values in their usual order, and shortens a run of four or more, as in "5 to 16".
fn Property.list_values(self, values: [Value]) -> Text {
  var in_order = List<Value>(), parts = List<Text>()
  for suspect in layout.layouts { _ = in_order.push_unique(@value_in(suspect)) }
  for run in in_order.split_where(value => not values.has(value)) {
    limited = run.filter(value => value is not :unlimited)
    if limited.size >= 4 {
      parts.push("{limited[0].text()} to {limited[limited.size - 1].text()}")
    } else {
      parts.append(limited.map(value => value.text()))
    }
  }

  if values.has(:unlimited) { parts.push(Value.unlimited.text()) }
  last = parts.pop() else panic("there are no values to list")
  if parts.is_empty() { last } else { "{parts.join(", ")} or {last}" }
}
