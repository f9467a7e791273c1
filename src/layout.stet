// The internal layouts that a card can have.
import ./card

pub type Mapping =
  | block   // An open block has to be filled in order.
  | hybrid  // An open block is a log, which takes its own pages in any order.
  | page    // Any page can go anywhere, so there's no limit on open blocks.

// Sizes are counted in pages. Flash with three bits in a cell has the ones that divide by three.
pub const min_block_pages = 8
pub const max_block_pages = 1024
pub const max_open_limit = 16

pub type BlockPages = Int where min_block_pages <= it <= max_block_pages
pub type OpenLimit = Int where 1 <= it <= max_open_limit

pub const block_sizes: List<BlockPages> = [
  8, 12, 16, 24, 32, 48, 64, 96, 128, 192, 256, 384, 512, 768, 1024,
]

pub data Layout { mapping: Mapping, block_pages: BlockPages, open_limit: OpenLimit? }
  where (open_limit is none) == (mapping is :page)

pub const layouts: List<Layout> = list_layouts()

fn list_layouts() -> List<Layout> {
  var listed = List<Layout>()
  for block_pages in block_sizes {
    for open_limit in 1..=max_open_limit {
      listed.push(Layout { mapping: :block, block_pages, open_limit })
      listed.push(Layout { mapping: :hybrid, block_pages, open_limit })
    }

    listed.push(Layout { mapping: :page, block_pages, open_limit: none })
  }

  listed
}

const are_sizes_listed: Bool = layouts.all(it => block_sizes.has(it.block_pages))

pub proof fn sizes_are_listed() {
  claim every it in layouts { block_sizes.has(it.block_pages) }

  prove are_sizes_listed
}

pub fn size_text(pages: BlockPages) -> Text {
  kib = pages * card.page_kib
  if kib < 1024 { "{kib} KiB" } else { "{F64(kib) / 1024.0} MiB" }
}

expect layouts.size == 15 * (2 * 16 + 1)

expect [8, 48, 64, 96, 1024].map(pages => size_text(pages))
  == ["128 KiB", "768 KiB", "1 MiB", "1.5 MiB", "16 MiB"]
