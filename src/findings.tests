fn hybrid(block_pages: BlockPages, open_limit: OpenLimit) -> Layout {
  Layout { mapping: :hybrid, block_pages, open_limit }
}

fn describe_all(fitting: [Layout]) -> List<Text> {
  Property.all.map(property => property.describe(property.finding(fitting)))
}

test "one layout settles every property" {
  expect describe_all([hybrid(256, 4)]) == ["hybrid", "4 MiB", "4"]
  expect describe_all([Layout { mapping: :page, block_pages: 96, open_limit: none }])
    == ["page", "1.5 MiB", "no limit"]
}

test "only the properties that the layouts disagree on are unknown" {
  expect describe_all([hybrid(256, 4), hybrid(512, 4)])
    == ["hybrid", "unknown (could be 4 MiB or 8 MiB)", "4"]
}

test "long runs of values are shortened" {
  expect describe_all([9, 1, 2, 5, 6, 7, 8].map(limit => hybrid(8, limit)))[2]
    == "unknown (could be 1, 2 or 5 to 9)"

  expect describe_all(layout.layouts) == [
    "unknown (could be block, hybrid or page)",
    "unknown (could be 128 KiB to 16 MiB)",
    "unknown (could be 1 to 16 or no limit)",
  ]
}

test "everything is unknown if no layout fits" {
  expect describe_all([]).all(text => text == "unknown (no candidate fits)")
}

test "a card is compared with the approved one" {
  approved = hybrid(256, 4)
  expect compare_layout([approved], approved) == :same
  expect compare_layout([hybrid(256, 5)], approved) == :different
  expect compare_layout([approved, hybrid(256, 5)], approved) == :undecided
  expect compare_layout([], approved) == :undecided
}

test "an unknown property is different once the approved value is ruled out" {
  fitting = [hybrid(384, 4), hybrid(768, 2)]
  expect Property.all.map(property => property.compare(fitting, hybrid(256, 4)))
    == [:same, :different, :undecided]
  expect compare_layout(fitting, hybrid(256, 4)) == :different
}
