// The write patterns that the prober can try, and which layouts each one slows down. A region is a
// few pages that are too far from any other region to share a block with it.
import ./layout { BlockPages, Layout }

pub type OtherRegions = Int where 1 <= it <= layout.max_open_limit

pub type Pattern =
  | warm_up                  // The first page of a region, while the card's state is unknown.
  | next_page                // The page after the one that was just written.
  | same_page                // The page that was just written.
  | new_region               // A region that no card could still have open.
  | come_back(OtherRegions)  // A region's next page, after writes to this many other regions.
  | straddle(BlockPages)     // The next page, across what would be the edge of a block this large.

// Every pattern that says something about a card, in the order that a report lists them.
pub const informative: List<Pattern> = list_informative()

fn list_informative() -> List<Pattern> {
  var listed: List<Pattern> = [:next_page, :same_page, :new_region]
  for others in 1..=layout.max_open_limit { listed.push(:come_back(others)) }
  for size in layout.block_sizes { listed.push(:straddle(size)) }
  listed
}

// Whether this pattern makes such a card open a block, which takes an erase. No pattern does that
// to a page-mapped card, which erases by the count of writes.
pub fn Pattern.slows(self, suspect: Layout) -> Bool {
  open_limit = suspect.open_limit else return false
  match self {
    :warm_up | :next_page => false
    :same_page => suspect.mapping is :block
    :new_region => true
    :come_back(others) => others >= open_limit
    :straddle(size) => size % suspect.block_pages == 0
  }
}
