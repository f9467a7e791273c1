// What the tests of several modules share.
import ./layout { Layout, OpenLimit }

const page_kib = 16
pub const mib = 64  // pages

// A probe with this budget always runs to its end.
pub const ample_budget = 100_000

// This is enough for most cards, but not for a page-mapped one with blocks of 6 or 8 MiB.
pub const modest_budget = 3000

// How much can be protected and still leave room to probe.
pub type ProtectedMibWithRoom = Int where 0 <= it <= 736

// A position in `layout.block_sizes`.
pub type SizeIndex = Int where 0 <= it < 15

pub fn block_layout(block_kib: Int, open_blocks: OpenLimit) -> Layout {
  Layout { mapping: :block, block_pages: block_kib / page_kib, open_limit: open_blocks }
}

pub fn hybrid_layout(block_kib: Int, open_blocks: OpenLimit) -> Layout {
  Layout { mapping: :hybrid, block_pages: block_kib / page_kib, open_limit: open_blocks }
}

pub fn page_layout(block_kib: Int) -> Layout {
  Layout { mapping: :page, block_pages: block_kib / page_kib, open_limit: none }
}

pub const usual_hybrid: Layout = hybrid_layout(4096, 4)

// The text of a card's file, or an approved one, made without card_file.stet so as to check it.
// `timing` is that object's members. It and `quickest_us` are raw JSON, so that they can be wrong.
pub fn card_json(
  hidden: Layout,
  seed: Int? = none,
  timing: Str? = none,
  quickest_us: Str? = none,
) -> Text {
  var members: List<Text> = [
    "\"mapping\": \"{hidden.mapping.name}\"",
    "\"block_kib\": {hidden.block_pages * page_kib}",
  ]

  if hidden.open_limit is some(limit) { members.push("\"open_blocks\": {limit}") }
  if seed is some(number) { members.push("\"seed\": {number}") }
  if timing is some(times) { members.push("\"timing\": \{{times}}") }
  if quickest_us is some(time) { members.push("\"quickest_us\": {time}") }
  "\{{members.join(", ")}}"
}
