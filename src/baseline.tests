import ./layout { Layout }

const one = Layout { mapping: :hybrid, block_pages: 256, open_limit: 4 }
const fewer_open = Layout { mapping: :hybrid, block_pages: 256, open_limit: 2 }
const larger = Layout { mapping: :hybrid, block_pages: 512, open_limit: 4 }
const in_order = Layout { mapping: :block, block_pages: 256, open_limit: 4 }

fn sample(fitting: [Layout], quickest: Micros?) -> Measured { Measured { fitting, quickest } }

test "a baseline has the samples' layout, and the quickest write of any" {
  expect decide([500, 400, 800].map(time => sample([one], time)))
    == :save(Standard { layout: one, quickest: 400 })
}

test "samples differ in any one property" {
  odd = sample([each(fewer_open, larger, in_order)], 400)
  expect decide([sample([one], 400), sample([one], 400), odd]) == :samples_differ
}

test "samples differ in speed even if each is near the first" {
  expect decide([600, 400, 801].map(time => sample([one], time))) == :samples_differ
}

test "a difference comes before an unknown property, even in the same sample" {
  unsure = sample([one, fewer_open], 400)
  expect decide([unsure, sample([one], 400), sample([fewer_open], 400)]) == :samples_differ
  expect decide([unsure, sample([larger], 400)]) == :samples_differ
  expect decide([unsure, sample([one], 801)]) == :samples_differ
}

test "a property that's unknown is no difference, even if the other's value was ruled out" {
  unsure = each(sample([fewer_open, larger, in_order], 400), sample([], 400))
  expect decide([sample([one], 400), unsure]) == :unknown_property

  ruled_out = [1, 2].map(open_limit => Layout { ..one, open_limit })
  expect decide([sample([one], 400), sample(ruled_out, 400)]) == :unknown_property
  expect decide([sample(layout.layouts, none)]) == :unknown_property
}

test "a damaged sample comes before any other reason not to save" {
  damaged = Measured { fitting: [one], quickest: 400, is_damaged: true }
  expect decide([each(sample([one], 400), sample([larger], 900), sample([], none)), damaged])
    == :damaged
}
