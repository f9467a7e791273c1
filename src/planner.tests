import ./evidence { Candidate }

fn equally_likely(suspects: [Layout]) -> List<Fit> {
  suspects.map(suspect => Fit { candidate: Candidate { layout: suspect }, likelihood: 1.0 })
}

expect opening_writes == 48

test "the chosen pattern tells any two layouts apart, unless both are page-mapped" {
  for at, one in layout.layouts {
    for other in layout.layouts[..at] {
      if one.mapping is :page and other.mapping is :page { continue }
      pattern = choose_pattern(equally_likely([one, other]))
      expect pattern.slows(one) != pattern.slows(other)
    }
  }
}

test "the search for the limit halves what's left" {
  suspects = layout.layouts.filter(it => it.mapping is :hybrid and it.block_pages == 256)
  expect choose_pattern(equally_likely(suspects)) == :come_back(8)
  expect choose_pattern(equally_likely(suspects[8..])) == :come_back(12)
}
