// All that the prober can see of a memory card: its pages, and how long a write takes.

pub const page_kib = 16
pub const page_bytes = page_kib * 1024
pub const pages_per_mib = 1024 / page_kib
pub const page_count = 65_536  // Every card holds 1 GiB.

pub type Page = Int where 0 <= it < page_count
pub type Micros = Size

pub port Card {
  read(page: Page) readonly -> List<u8>

  // Replaces one whole page, and returns how long that took.
  write(page: Page, bytes: [u8]) -> Micros
}
