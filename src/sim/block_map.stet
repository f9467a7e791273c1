// The controller of a card that maps whole blocks. Writes go to a few open blocks. To close one,
// the controller merges it with the block that it replaces.
import ../card { Page }
import ../layout { OpenLimit }
import ./chip { BlockId, Chip, Contents }

type OpenBlock {
  logical: Int,
  physical: BlockId,
  offsets: List<Int> = [],  // which page of the logical block each programmed page holds
}

pub type BlockMap {
  open_limit: OpenLimit,
  fills_in_order: Bool,
  moved: Map<Int, BlockId> = Map(),
  open: List<OpenBlock> = [],  // The one that was written longest ago is first.
}

pub fn BlockMap.new(open_limit: OpenLimit, fills_in_order: Bool) -> BlockMap {
  BlockMap { open_limit, fills_in_order }
}

fn BlockMap.home(self, logical: Int) -> BlockId { @moved.get(logical) else BlockId(logical) }

pub fn BlockMap.read(self, flash: Chip, page: Page) -> Contents {
  logical = page / flash.block_pages
  offset = page % flash.block_pages
  block =
    @open.first_where(it => it.logical == logical) else return flash.read(@home(logical), offset)

  @read_open(flash, block, offset)
}

fn BlockMap.read_open(self, flash: Chip, block: OpenBlock, offset: Int) -> Contents {
  latest = block.offsets.find_last_where(held => held == offset)
    else return flash.read(@home(block.logical), offset)

  flash.read(block.physical, latest)
}

pub fn BlockMap.write(edit self, edit flash: Chip, page: Page, take contents: Contents) {
  offset = page % flash.block_pages
  var block = @take_open_block(edit flash, page / flash.block_pages, offset)
  if @fills_in_order { @copy_up_to(edit flash, edit block, offset) }
  flash.program(block.physical, contents)
  block.offsets.push(offset)
  @open.push(block)
}

// Returns an open block that has room for this page, and leaves it out of `open`.
fn BlockMap.take_open_block(edit self, edit flash: Chip, logical: Int, offset: Int) -> OpenBlock {
  if @open.find_where(it => it.logical == logical) is some(at) {
    block = @open.remove(at)
    used = block.offsets.size
    has_room = if @fills_in_order { used <= offset } else { used < flash.block_pages }
    if has_room { return block }
    @close(edit flash, block)
  } else if @open.size == @open_limit {
    oldest = @open.remove(0)
    @close(edit flash, oldest)
  }

  OpenBlock { logical, physical: flash.erase_spare() }
}

// Fills a block that's in order so far with the old pages that come before `end`.
fn BlockMap.copy_up_to(self, edit flash: Chip, edit block: OpenBlock, end: Int) {
  home = @home(block.logical)
  for offset in block.offsets.size..end {
    flash.program(block.physical, flash.read(home, offset))
    block.offsets.push(offset)
  }
}

// A block that's in order only needs its missing pages. A jumbled log has to be copied whole.
fn BlockMap.close(edit self, edit flash: Chip, take block: OpenBlock) {
  var merged = block.physical
  if every at, offset in block.offsets { offset == at } {
    @copy_up_to(edit flash, edit block, flash.block_pages)
  } else {
    merged = flash.erase_spare()
    for offset in 0..flash.block_pages { flash.program(merged, @read_open(flash, block, offset)) }
    flash.release(block.physical)
  }

  flash.release(@home(block.logical))
  @moved[block.logical] = merged
}
