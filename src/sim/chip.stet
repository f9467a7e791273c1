// A simulated NAND chip. A block has to be erased before it's used, and is then programmed one page
// at a time, in order. Only the blocks that have been erased take up memory.
import ../layout { BlockPages }

pub type BlockId = distinct Int

pub type Contents =
  | factory(position: Int)  // what this position of the card held when the card was made
  | written(Frozen<List<u8>>)

// The operations that a write needed. They decide how long it takes.
pub data Work { programs: Size = 0, erases: Size = 0 }

pub type Chip {
  pub readonly block_pages: BlockPages,
  programmed: Map<BlockId, List<Contents>> = Map(),
  released: List<BlockId> = [],
  next_spare: Int,
  work: Work = Work {},
}

// The first blocks hold the card's pages in order. The spare blocks after them never run out.
pub fn Chip.new(block_pages: BlockPages, page_count: Size) -> Chip {
  Chip { block_pages, next_spare: page_count.ceil_div(block_pages) }
}

pub fn Chip.read(self, block: BlockId, offset: Int) -> Contents {
  pages = @programmed.get(block) else return :factory(Int(block) * @block_pages + offset)
  pages[offset]
}

// Erases a block that holds nothing of use, and returns it.
pub fn Chip.erase_spare(edit self) -> BlockId {
  block = @released.pop() else {
    @next_spare += 1
    BlockId(@next_spare - 1)
  }

  @programmed[block] = []
  @work.erases += 1
  block
}

// Programs the block's next free page.
pub fn Chip.program(edit self, block: BlockId, take contents: Contents) {
  edit pages = @programmed.get(block) else panic("the block wasn't erased")
  if pages.size == @block_pages { panic("the block is full") }
  pages.push(contents)
  @work.programs += 1
}

// Marks a block's pages as stale, so that it can be erased and used again.
pub fn Chip.release(edit self, block: BlockId) { @released.push(block) }

// Returns the work that was done since the last call.
pub fn Chip.take_work(edit self) -> Work { replace(edit @work, Work {}) }
