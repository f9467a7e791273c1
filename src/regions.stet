// Turns patterns into page addresses. It keeps track of what has been written, so that a pattern
// means the same on every card, whatever came before it.
import ./card { Page }
import ./layout
import ./patterns { Pattern }

// The card is shared out in slots, each as large as the largest block.
const slot_pages = layout.max_block_pages
const slot_count = card.page_count / slot_pages

// A block size is a power of two, which divides a slot, or three times one, which divides this.
const triple_block_pages = 768

// Three slots are four triple blocks, so blocks of every size begin together at each third slot.
const slots_per_common_edge = 3

// There are more regions than any card can keep open, so the oldest is always closed.
const min_regions = layout.max_open_limit + 1

// Each region needs a slot, and at least one has to be wide.
pub const min_free_pages = (min_regions + 1) * slot_pages

// A region is given up after this many writes, before it could fill or leave the smallest block.
const writes_per_region = layout.min_block_pages

pub data Write { page: Page, pattern: Pattern }

// Only a wide region can be straddled. It begins a block on any card, and has two slots, so that it
// holds an edge of every size. A narrow one has a single slot.
type Region { start: Page, is_wide: Bool, last_page: Page, writes_left: Int = 0 }

// The region that was written last comes first.
pub type Regions { pub readonly first_page: Page, by_recency: List<Region> }
  claim @by_recency.size > layout.max_open_limit
  claim every region in @by_recency { region.is_in_bounds() }
  claim every region in @by_recency { region.start >= @first_page }

// The region lies on the card, and the writes that it has left can't take it into the next one.
spec fn Region.is_in_bounds(self) -> Bool {
  end = @start + if @is_wide { 2 * slot_pages } else { writes_per_region }
  end <= card.page_count
    and @writes_left >= 0
    and @start <= @last_page
    and @last_page + @writes_left < end
}

pub fn has_room(first_page: Page) -> Bool { card.page_count - first_page >= min_free_pages }

// A straddle puts its edge some number of pages past a region's start. That tells whether the block
// size divides the number only if the region begins a block, whichever size the card has.
fn begins_every_block(slot: Int) -> Bool { slot % slots_per_common_edge == 0 }

// A block whose size is a power of two stays inside one slot. Any other may reach into a slot from
// the one before, which may hold another region or protected pages. Rounding up skips that block,
// since each of those sizes begins a new one there. It moves a region by at most half a slot.
fn region_start(slot: Int) -> Int { (slot * slot_pages).round_up(triple_block_pages) }

// Lays the regions out from `first_page` on, with as many wide ones as there's room for. On any
// card, no two of them share a block, and none shares one with an earlier page.
pub fn Regions.new(first_page: Page) -> Regions {
  proved require has_room(first_page)
  claim never panics
  claim result.first_page == first_page

  var placed = List<Region>(), slot = first_page.ceil_div(slot_pages)
  while slot < slot_count {
    // The slots that are left can still make up the number.
    invariant placed.size + slot_count - slot >= min_regions

    has_spare_slot = placed.size + slot_count - slot > min_regions
    is_wide = has_spare_slot and begins_every_block(slot) and slot + 1 < slot_count
    start = region_start(slot)
    placed.push(Region { start, is_wide, last_page: start })
    slot += if is_wide { 2 } else { 1 }
  }

  // A narrow region costs a write whenever a straddle has to pass it, so none is kept needlessly.
  while placed.size > min_regions {
    _ = placed.remove(placed.find_where(region => not region.is_wide) else break)
  }

  Regions { first_page, by_recency: placed.reversed() }
}

// Returns any writes that set the pattern up, and then the one that tries it. They all have to be
// made, in order, before those of the next call.
pub fn Regions.plan(edit self, pattern: Pattern) -> List<Write> {
  claim never panics
  claim result.size > 0
  claim every write in result { write.page >= @first_page }

  var writes = List<Write>()
  page = match pattern {
    :warm_up => {
      start = @open_oldest(offset: 0)
      @by_recency[0].writes_left = 0  // The card may have had this block open and nearly full.
      start
    }
    :new_region => @open_oldest(offset: 0)
    :next_page => @revisit(edit writes, others: 0, pages_ahead: 1)
    :same_page => @revisit(edit writes, others: 0, pages_ahead: 0)
    :come_back(others) => @revisit(edit writes, others, pages_ahead: 1)
    :straddle(size) => {
      // Only the oldest region is sure to be closed, so a wide one has to wait for its turn.
      while not @oldest().is_wide {
        writes.push(Write { page: @open_oldest(offset: 0), pattern: :new_region })
      }

      before_edge = @open_oldest(offset: size - 1)
      writes.push(Write { page: before_edge, pattern: :new_region })

      // This opens one block or two, so a count of the regions since an earlier one would be
      // unsure.
      for edit region in @by_recency { region.writes_left = 0 }
      before_edge + 1
    }
  }

  writes.push(Write { page, pattern })
  writes
}

fn Regions.oldest(self) -> Region { @by_recency[@by_recency.size - 1] }

fn Regions.open_oldest(edit self, offset: Int) -> Page {
  proved require 0 <= offset < layout.max_block_pages
  proved require offset == 0 or @oldest().is_wide

  oldest = @by_recency.remove(@by_recency.size - 1)
  page = oldest.start + offset
  @by_recency.insert(0, Region { ..oldest, last_page: page, writes_left: writes_per_region - 1 })
  page
}

// Opens regions until the one that has `others` after it can take a write. Returns the page
// that's `pages_ahead` of that region's last.
fn Regions.revisit(edit self, edit setup: List<Write>, others: Int, pages_ahead: Int) -> Page {
  proved require 0 <= others <= layout.max_open_limit and 0 <= pages_ahead <= 1

  while @by_recency[others].writes_left == 0 {
    setup.push(Write { page: @open_oldest(offset: 0), pattern: :new_region })
  }

  region = @by_recency.remove(others)
  page = region.last_page + pages_ahead
  @by_recency.insert(0, Region { ..region, last_page: page, writes_left: region.writes_left - 1 })
  page
}
