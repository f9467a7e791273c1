// What the tests of several modules share.

pub const mib = 64  // pages

// A probe with this budget always runs to its end.
pub const ample_budget = 100_000

// This is enough for most cards, but not for a page-mapped one with blocks of 6 or 8 MiB.
pub const modest_budget = 3000

// How much can be protected and still leave room to probe.
pub type ProtectedMibWithRoom = Int where 0 <= it <= 736

// A position in `layout.block_sizes`.
pub type SizeIndex = Int where 0 <= it < 15
