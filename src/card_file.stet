// Reads the JSON file that describes a card, and writes a baseline in the same form.
import json { Json }
import ./approval { Quickest, Standard }
import ./card
import ./layout { BlockPages, Layout, Mapping, OpenLimit }
import ./sim/simulated { Timing }

pub data Description { hidden: Layout, timing: Timing, seed: Int }

pub data Invalid { message: Text }

data CardFile {
  mapping: Mapping,
  block_kib: Int,
  open_blocks: OpenLimit?,
  timing: Timing = Timing {},
  seed: Int = 1,
  quickest_us: Quickest??,  // This tells a null, which is refused, from a member that's left out.
}

CardFile is Json

// A baseline has no seed or timing, since neither was measured.
data BaselineFile {
  mapping: Mapping,
  block_kib: Int,
  open_blocks: OpenLimit?,
  quickest_us: Quickest?,
}

BaselineFile is Json { is_saved = true }

// Reads a card that's to be probed.
pub fn parse(source: [u8]) -> Description {
  file = decode(source)
  if file.quickest_us is not none {
    fail Invalid { message: "\"quickest_us\": is only for an approved file" }
  }

  Description { hidden: layout_in(file), timing: file.timing, seed: file.seed }
}

pub fn parse_approved(source: [u8]) -> Standard {
  file = decode(source)
  if file.quickest_us is some(none) { fail Invalid { message: "\"quickest_us\": can't be null" } }
  Standard { layout: layout_in(file), quickest: file.quickest_us else none }
}

pub fn baseline_text(standard: Standard) -> Text {
  file = BaselineFile {
    mapping: standard.layout.mapping,
    block_kib: standard.layout.block_pages * card.page_kib,
    open_blocks: standard.layout.open_limit,
    quickest_us: standard.quickest,
  }

  json.pretty(json.encode(file)) + "\n"
}

fn decode(source: [u8]) -> CardFile {
  json.decode_strict<CardFile>(source) catch e { fail Invalid { message: "{e}" } }
}

fn layout_in(file: CardFile) -> Layout {
  block_pages = layout.block_sizes.first_where(pages => pages * card.page_kib == file.block_kib)
    else fail Invalid { message: "\"block_kib\": must be one of {sizes_in_kib()}" }

  if (file.open_blocks is none) != (file.mapping is :page) {
    rule = if file.mapping is :page { "must be left out" } else { "is needed" }
    fail Invalid { message: "\"open_blocks\": {rule} for {file.mapping.name} mapping" }
  }

  Layout { mapping: file.mapping, block_pages, open_limit: file.open_blocks }
}

fn sizes_in_kib() -> Text {
  layout.block_sizes.map(pages => "{pages * card.page_kib}").join(", ")
}
