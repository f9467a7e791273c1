// Turns patterns into page addresses. It keeps track of what has been written, so that a pattern
// means the same on every card, whatever came before it.
import ./card { Page }
import ./layout
import ./patterns { Pattern }

// Every block size divides this, so each region begins a block, on any card.
const region_spacing = 3 * layout.max_block_pages

// A region is given up after this many writes, before it could fill or leave the smallest block.
const writes_per_region = layout.min_block_pages

pub data Write { page: Page, pattern: Pattern }

type Region { start: Page, last_page: Page, writes_left: Int = 0 }

// The region that was written last comes first. There are more of them than any card can keep open,
// so the last one is always closed.
pub type Regions { by_recency: List<Region> }
  claim @by_recency.size > layout.max_open_limit
  claim every region in @by_recency { region.is_in_bounds() }

// The region lies on the card, and the writes that it has left can't take it into the next one.
spec fn Region.is_in_bounds(self) -> Bool {
  @start + region_spacing <= card.page_count
    and @writes_left >= 0
    and @start <= @last_page
    and @last_page + @writes_left < @start + region_spacing
}

pub fn Regions.new() -> Regions {
  starts = List.filled_by(card.page_count / region_spacing, at => Page(at * region_spacing))
  Regions { by_recency: starts.reversed().map(start => Region { start, last_page: start }) }
}

// Returns any writes that set the pattern up, and then the one that tries it. They all have to be
// made, in order, before those of the next call.
pub fn Regions.plan(edit self, pattern: Pattern) -> List<Write> {
  claim never panics
  claim result.size > 0

  var writes = List<Write>()
  page = match pattern {
    :warm_up => {
      start = @open_oldest(0)
      @by_recency[0].writes_left = 0  // The card may have had this block open and nearly full.
      start
    }
    :new_region => @open_oldest(0)
    :next_page => @revisit(0, 1, edit writes)
    :same_page => @revisit(0, 0, edit writes)
    :come_back(others) => @revisit(others, 1, edit writes)
    :straddle(size) => {
      before_edge = @open_oldest(size - 1)
      writes.push(Write { page: before_edge, pattern: :new_region })

      // This opens one block or two, so a count of the regions since an earlier one would be
      // unsure.
      for edit region in @by_recency { region.writes_left = 0 }
      before_edge + 1
    }
  }

  writes.push(Write { page, pattern })
  writes
}

fn Regions.open_oldest(edit self, offset: Int) -> Page {
  proved require 0 <= offset < layout.max_block_pages

  oldest = @by_recency.remove(@by_recency.size - 1)
  page = oldest.start + offset
  @by_recency.insert(0, Region { ..oldest, last_page: page, writes_left: writes_per_region - 1 })
  page
}

// Opens regions until the one that has `others` after it can take a write, and moves on in that
// one.
fn Regions.revisit(edit self, others: Int, step: Int, edit setup: List<Write>) -> Page {
  proved require 0 <= others <= layout.max_open_limit and 0 <= step <= 1

  while @by_recency[others].writes_left == 0 {
    setup.push(Write { page: @open_oldest(0), pattern: :new_region })
  }

  region = @by_recency.remove(others)
  page = region.last_page + step
  @by_recency.insert(0, Region { ..region, last_page: page, writes_left: region.writes_left - 1 })
  page
}
