const one = Layout { mapping: :hybrid, block_pages: 256, open_limit: 4 }
const other = Layout { mapping: :hybrid, block_pages: 256, open_limit: 2 }

test "speed differs from just over twice, either way" {
  expect [199, 200, 400, 800, 801].map(time => compare_speed(time, 400))
    == [:different, :same, :same, :same, :different]
  expect [200, 201].map(time => compare_speed(time, 401)) == [:different, :same]
  expect compare_speed(none, 400) == :undecided
  expect compare_speed(400, Int.max_value()) == :different
}

test "the worse of layout and speed decides a comparison" {
  standard = Standard { layout: one, quickest: 400 }
  expect Measured { fitting: [one], quickest: 800 }.compare(standard) == :same
  expect Measured { fitting: [one], quickest: 801 }.compare(standard) == :different
  expect Measured { fitting: [other], quickest: 400 }.compare(standard) == :different
  expect Measured { fitting: [one, other], quickest: 400 }.compare(standard) == :undecided
  expect Measured { fitting: [one, other], quickest: 801 }.compare(standard) == :different
  expect Measured { fitting: [one], quickest: 801 }.compare(Standard { layout: one }) == :same
}

const quick_one = Approved { name: "quick one", standard: Standard { layout: one, quickest: 400 } }
const any_one = Approved { name: "any one", standard: Standard { layout: one } }

const slow_other = Approved {
  name: "slow other",
  standard: Standard { layout: other, quickest: 900 },
}

test "a card is the same as the first file that it matches" {
  measured = Measured { fitting: [one], quickest: 400 }
  expect measured.verdict([slow_other, quick_one, any_one]) == :same("quick one")
  expect measured.verdict([any_one, quick_one, slow_other]) == :same("any one")
}

test "one file's layout and another's speed don't make a match" {
  expect Measured { fitting: [one], quickest: 900 }.verdict([quick_one, slow_other]) == :different
}

test "a card is undecided while any one file could still match" {
  measured = Measured { fitting: [one, other], quickest: 400 }
  expect measured.verdict([slow_other]) == :different
  expect measured.verdict(each([slow_other, quick_one], [quick_one, slow_other])) == :undecided
}

test "a card doesn't pass just because each layout that fits is approved" {
  any_other = Approved { name: "any other", standard: Standard { layout: other } }
  expect Measured { fitting: [one, other], quickest: 400 }.verdict([any_one, any_other])
    == :undecided
}

test "a damaged card matches nothing" {
  expect Measured { fitting: [one], quickest: 400, is_damaged: true }.verdict([any_one]) == :damaged
}
