import ./fixtures { card_json, page_layout }

fn problem(source: Str) -> Text {
  _ = parse(source) catch e { return e.message }
  "none"
}

fn with_timing(members: Str) -> Text { card_json(page_layout(128), timing: members) }

test "only the layout has to be given" {
  description = parse(`{"mapping": "hybrid", "block_kib": 1536, "open_blocks": 4}`)
  expect description.hidden == Layout { mapping: :hybrid, block_pages: 96, open_limit: 4 }
  expect description.timing == Timing {} and description.seed == 1
  expect parse(with_timing(`"stall_percent": 9`)).timing == Timing { stall_percent: 9 }
}

// slow/sweep.sh reads a card and its approved layout alike, so it couldn't notice a slip here.
test "every candidate's file is read as that layout" {
  for hidden in layout.layouts { expect parse(card_json(hidden)).hidden == hidden }
}

test "a layout that isn't a candidate is refused" {
  expect problem(`{"mapping": "page", "block_kib": 5120}`)
    .starts_with(`"block_kib": must be one of 128, 192, 256,`)
  expect problem(`{"mapping": "page", "block_kib": 128, "open_blocks": 2}`)
    == `"open_blocks": must be left out for page mapping`
  expect problem(`{"mapping": "block", "block_kib": 128}`)
    == `"open_blocks": is needed for block mapping`
  expect problem(`{"mapping": "block", "block_kib": 128, "open_blocks": 17}`)
    == `"open_blocks": must be 1 to 16`
}

test "timing that could mislead the prober is refused" {
  expect problem(with_timing(`"erase_us": 1599`)).contains("at least 4 times write_us")
  expect problem(with_timing(`"stall_percent": 51`)) == `"timing.stall_percent": must be 0 to 50`
  expect problem(with_timing(`"jitter_percent": 101`))
    == `"timing.jitter_percent": must be 0 to 100`
}

test "a misspelled name isn't ignored" {
  expect problem(with_timing(`"stal_percent": 5`)).contains("stal_percent")
}

fn with_quickest(value: Str) -> Text { card_json(page_layout(128), quickest_us: value) }

test "an approved file may have a quickest write, of any whole number from 1" {
  time = each(1, 400, Int.max_value())
  expect parse_approved(with_quickest("{time}")).quickest == time
  expect parse_approved(with_timing(`"write_us": 100`)).quickest is none
}

test "a quickest write that isn't a whole number from 1 to 2^63 - 1 is refused" {
  value = each("0", "-1", "1.5", `"400"`, "null", "9223372036854775808")
  expect parse_approved(with_quickest(value)) fails Invalid { .. }
}

test "a card to be probed can't have a quickest write" {
  expect problem(with_quickest(each("400", "null")))
    == `"quickest_us": is only for an approved file`
}

test "every baseline reads back as an approved file that asks for the same" {
  quickest = each(1, 400, Int.max_value())
  for measured in layout.layouts {
    standard = Standard { layout: measured, quickest }
    expect parse_approved(baseline_text(standard)) == standard
  }
}

test "a page-mapped baseline has no open blocks" {
  standard = parse_approved(with_quickest("7"))
  expect baseline_text(standard).words().list().join("")
    == `{"mapping":"page","block_kib":128,"quickest_us":7}`
}
