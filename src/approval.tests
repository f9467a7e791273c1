const one = Layout { mapping: :hybrid, block_pages: 256, open_limit: 4 }
const other = Layout { mapping: :hybrid, block_pages: 256, open_limit: 2 }

test "speed differs from just over twice, either way" {
  expect [199, 200, 400, 800, 801].map(time => compare_speed(time, 400))
    == [:different, :same, :same, :same, :different]
  expect [200, 201].map(time => compare_speed(time, 401)) == [:different, :same]
  expect compare_speed(none, 400) == :undecided
  expect compare_speed(400, Int.max_value()) == :different
}

test "the worse of layout and speed decides a comparison" {
  standard = Standard { layout: one, quickest: 400 }
  expect Measured { fitting: [one], quickest: 800 }.compare(standard) == :same
  expect Measured { fitting: [one], quickest: 801 }.compare(standard) == :different
  expect Measured { fitting: [other], quickest: 400 }.compare(standard) == :different
  expect Measured { fitting: [one, other], quickest: 400 }.compare(standard) == :undecided
  expect Measured { fitting: [one, other], quickest: 801 }.compare(standard) == :different
  expect Measured { fitting: [one], quickest: 801 }.compare(Standard { layout: one }) == :same
}
