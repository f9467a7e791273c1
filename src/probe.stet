// Probes a card. Nothing else writes to one.
import ./card { Card, Page }
import ./evidence { Evidence, Measurement }
import ./planner { Planner }

pub data Outcome {
  seen: Evidence,
  writes: Size,
  pages_written: Size,
  damaged_pages: List<Page>,  // those that no longer hold what they did
}

// Each write puts back the bytes that its page held at the start, so a sound card has its original
// contents at every moment, and no part of the budget has to be held back for restoring them.
pub fn probe(budget: Size) -> Outcome uses Card {
  claim Card.write.calls.size <= budget
  claim result.writes == Card.write.calls.size

  // A page only ever gets the bytes that it held before its first write.
  claim before Card.write(page, bytes) {
    any Card.read(source) returned held { source == page and held == bytes }
  }

  claim before Card.write(page, bytes) {
    every Card.write(earlier_page, earlier_bytes) returned _ {
      earlier_page != page or earlier_bytes == bytes
    }
  }

  var seen = Evidence(), plan = Planner(), originals = Map<Page, List<u8>>(), writes = 0
  while budget >= planner.opening_writes and writes < budget {
    invariant every kept, bytes in originals {
      any Card.read(source) returned held { source == kept and held == bytes }
    }

    invariant every Card.write(target, bytes) returned _ { originals.get(target) == bytes }

    write = plan.next_write(seen) else break
    if not originals.has(write.page) { originals[write.page] = Card.read(write.page) }
    time = Card.write(write.page, originals[write.page])
    writes += 1
    seen.add(Measurement { write, time })
  }

  // A faulty card may have garbled a write. Each such page gets one more, if the budget allows.
  for page, original in originals {
    invariant every kept, bytes in originals {
      any Card.read(source) returned held { source == kept and held == bytes }
    }

    invariant every Card.write(target, bytes) returned _ { originals.get(target) == bytes }

    if writes < budget and Card.read(page) != original {
      _ = Card.write(page, original)
      writes += 1
    }
  }

  damaged_pages = originals.keys().filter(page => Card.read(page) != originals[page])
  Outcome { seen, writes, pages_written: originals.size, damaged_pages }
}
