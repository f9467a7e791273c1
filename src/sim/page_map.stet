// The controller of a card that maps single pages. Every write goes to the next free page of one
// block. It has enough spare blocks that it never copies pages to make room.
import ../card { Page }
import ./chip { BlockId, Chip, Contents }

type Place { block: BlockId, offset: Int }

pub type PageMap {
  moved: Map<Page, Place> = Map(),
  stale_pages: Map<BlockId, Int> = Map(),
  last_written: Place? = none,
}

pub fn PageMap.new() -> PageMap { PageMap {} }

fn PageMap.place(self, flash: Chip, page: Page) -> Place {
  @moved.get(page)
    else Place { block: BlockId(page / flash.block_pages), offset: page % flash.block_pages }
}

pub fn PageMap.read(self, flash: Chip, page: Page) -> Contents {
  place = @place(flash, page)
  flash.read(place.block, place.offset)
}

pub fn PageMap.write(edit self, edit flash: Chip, page: Page, take contents: Contents) {
  target = if @last_written is some(last) and last.offset + 1 < flash.block_pages {
    Place { ..last, offset: last.offset + 1 }
  } else {
    Place { block: flash.erase_spare(), offset: 0 }
  }

  flash.program(target.block, contents)
  @mark_stale(edit flash, @place(flash, page).block)
  @moved[page] = target
  @last_written = target
}

fn PageMap.mark_stale(edit self, edit flash: Chip, block: BlockId) {
  edit stale = @stale_pages.get_or_insert(block, 0)
  stale += 1
  if stale == flash.block_pages {
    stale = 0
    flash.release(block)
  }
}
