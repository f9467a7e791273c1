// Reads the JSON file that describes a card.
import json { Json }
import ./card
import ./layout { BlockPages, Layout, Mapping, OpenLimit }
import ./sim/simulated { Timing }

pub data Description { hidden: Layout, timing: Timing, seed: Int }

pub data Invalid { message: Text }

data CardFile {
  mapping: Mapping,
  block_kib: Int,
  open_blocks: OpenLimit?,
  timing: Timing = Timing {},
  seed: Int = 1,
}

CardFile is Json

pub fn parse(source: [u8]) -> Description {
  file = json.decode_strict<CardFile>(source) catch e { fail Invalid { message: "{e}" } }
  block_pages = layout.block_sizes.first_where(pages => pages * card.page_kib == file.block_kib)
    else fail Invalid { message: "\"block_kib\": must be one of {sizes_in_kib()}" }

  if (file.open_blocks is none) != (file.mapping is :page) {
    rule = if file.mapping is :page { "must be left out" } else { "is needed" }
    fail Invalid { message: "\"open_blocks\": {rule} for {file.mapping.name} mapping" }
  }

  hidden = Layout { mapping: file.mapping, block_pages, open_limit: file.open_blocks }
  Description { hidden, timing: file.timing, seed: file.seed }
}

fn sizes_in_kib() -> Text {
  layout.block_sizes.map(pages => "{pages * card.page_kib}").join(", ")
}
