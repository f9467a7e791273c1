// A chip, and the mapping that makes it look like a card whose pages can be overwritten.
import ../card { Page }
import ../layout { Layout }
import ./block_map { BlockMap }
import ./chip { Chip, Contents, Work }
import ./page_map { PageMap }

type Translation = by_block(BlockMap) | by_page(PageMap)

pub type Controller { flash: Chip, translation: Translation }

pub fn Controller.new(hidden: Layout) -> Controller {
  translation: Translation = match hidden.open_limit {
    some(limit) => :by_block(BlockMap(limit, fills_in_order: hidden.mapping is :block))
    none => :by_page(PageMap())
  }

  Controller { flash: Chip(hidden.block_pages, card.page_count), translation }
}

pub fn Controller.read(self, page: Page) -> Contents {
  match @translation {
    :by_block(map) => map.read(@flash, page)
    :by_page(map) => map.read(@flash, page)
  }
}

pub fn Controller.write(edit self, page: Page, take contents: Contents) -> Work {
  match edit @translation {
    :by_block(map) => map.write(edit @flash, page, contents)
    :by_page(map) => map.write(edit @flash, page, contents)
  }

  @flash.take_work()
}
