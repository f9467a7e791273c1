import ../layout { Mapping, OpenLimit }

fn small_controller(mapping: Mapping, limit: OpenLimit) -> Controller {
  open_limit = if mapping is :page { none } else { some(limit) }
  Controller(Layout { mapping, block_pages: 8, open_limit })
}

// Writes the pages in turn, and returns how many programs and erases each one took.
fn costs(mapping: Mapping, limit: OpenLimit, pages: [Page]) -> List<(Int, Int)> {
  var controller = small_controller(mapping, limit), spent = List<(Int, Int)>()
  for page in pages {
    work = controller.write(page, controller.read(page))
    spent.push((work.programs, work.erases))
  }

  spent
}

test "one block too many closes the one that was written longest ago" {
  expect costs(each(Mapping.block, Mapping.hybrid), 2, [0, 8, 1, 16, 2])
    == [(1, 1), (1, 1), (1, 0), (8, 1), (1, 0)]
}

test "a block-mapped card copies the pages that are skipped, and can't go back" {
  expect costs(:block, 2, [0, 3, 3]) == [(1, 1), (3, 0), (8, 1)]
}

test "a hybrid card takes pages in any order until its log is full" {
  spent = costs(:hybrid, 2, [5, 5, 1, 7, 0, 0, 2, 3, 4])
  expect spent[1..8].all(cost => cost == (1, 0))
  expect spent[8] == (9, 2)
}

test "a page-mapped card erases once for each block's worth of writes, wherever they go" {
  spent = costs(:page, 1, List.filled_by(20, at => Page(at * 3001)))
  expect spent == List.filled_by(20, at => (1, Int(at % 8 == 0)))
}

// Four blocks, so that the writes often meet.
type NearPage = Int where 0 <= it < 32
type SmallLimit = Int where 1 <= it <= 3

test "every page holds what was last written to it" (
  mapping: Mapping,
  limit: SmallLimit,
  pages: List<NearPage>,
) {
  var controller = small_controller(mapping, limit)
  var model = List.filled_by(32, page => Contents.factory(page))

  // The rounds fill logs, and make the chip use its released blocks again.
  for round in 0..10 {
    for at, page in pages {
      contents = Contents.written(Frozen.of("{round} {at}".into_bytes()))
      _ = controller.write(page, contents)
      model[page] = contents
    }

    for page, contents in model { expect controller.read(page) == contents }
  }
}
