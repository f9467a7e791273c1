// Probes a card. Nothing else writes to one.
import ./card { Card, Page }
import ./evidence { Evidence, Measurement }
import ./planner { Planner }
import ./regions

pub data Outcome {
  seen: Evidence,
  writes: Size,
  pages_written: Size,
  damaged_pages: List<Page>,  // those that no longer hold what they did
  shortage: Shortage?,        // none if the card was probed
}

spec fn is_log_of(measurements: [Measurement], calls: [CallOf<Card.write>]) -> Bool {
  measurements.size <= calls.size and every index, it in measurements {
    calls[index].args.page == it.write.page and calls[index].result == it.time
  }
}

// Why a card isn't probed.
pub type Shortage =
  | writes  // Too few writes can't show anything.
  | room    // In too little room, a card could keep every region open, and patterns would mislead.

// Returns none if a card can be probed. If both are short, the budget is the reason that's given.
pub fn shortage(budget: Size, first_page: Page) -> Shortage? {
  if budget < planner.opening_writes { return :writes }
  if not regions.has_room(first_page) { return :room }
  none
}

// Each write puts back the bytes that its page held at the start, so a sound card has its original
// contents at every moment, and no part of the budget has to be held back for restoring them. The
// pages before `first_page` are protected.
pub fn probe(budget: Size, first_page: Page) -> Outcome uses Card {
  claim Card.write.calls.size <= budget
  claim result.writes == Card.write.calls.size
  claim (Card.write called) == (result.shortage is none)
  claim result.shortage == shortage(budget, first_page)

  // No write of any kind goes to a protected page.
  claim before Card.write(page, _) { page >= first_page }

  // A page only ever gets the bytes that it held before its first write.
  claim before Card.write(page, bytes) {
    any Card.read(source) returned held { source == page and held == bytes }
  }

  claim before Card.write(page, bytes) {
    every Card.write(earlier_page, earlier_bytes) returned _ {
      earlier_page != page or earlier_bytes == bytes
    }
  }

  // The evidence is each probing write's own page and time, in order.
  claim is_log_of(result.seen.measurements, Card.write.calls)

  // A probe that can afford its opening, and has 288 MiB to write in, ends only with an answer, or
  // with its budget spent.
  claim budget < planner.opening_writes
    or (card.page_count - first_page) * card.page_kib < 288 * 1024
    or result.seen.is_conclusive()
    or result.seen.measurements.size == budget

  // The damage is what's found after the last write, in a check of every page that was written.
  claim last find_damage returned damaged and damaged == result.damaged_pages
  claim before Card.write(_, _) { not find_damage called }
  claim before find_damage(checked) {
    every Card.write(page, bytes) returned _ { checked.get(page) == bytes }
  }

  var seen = Evidence(), originals = Map<Page, List<u8>>(), writes = 0
  if shortage(budget, first_page) is some(reason) {
    return Outcome {
      seen,
      writes,
      pages_written: 0,
      damaged_pages: find_damage(originals),
      shortage: reason,
    }
  }

  var plan = Planner(first_page)
  while writes < budget {
    invariant every kept, bytes in originals {
      any Card.read(source) returned held { source == kept and held == bytes }
    }

    invariant every Card.write(target, bytes) returned _ { originals.get(target) == bytes }

    invariant seen.measurements.size == writes == Card.write.calls.size

    write = plan.next_write(seen) else break
    if not originals.has(write.page) { originals[write.page] = Card.read(write.page) }
    time = Card.write(write.page, originals[write.page])
    writes += 1
    seen.add(Measurement { write, time })
  }

  // A faulty card may have garbled a write. Each such page gets one more, if the budget allows.
  for page, original in originals {
    invariant every Card.write(target, bytes) returned _ { originals.get(target) == bytes }

    if writes < budget and Card.read(page) != original {
      _ = Card.write(page, original)
      writes += 1
    }
  }

  Outcome {
    seen,
    writes,
    pages_written: originals.size,
    damaged_pages: find_damage(originals),
    shortage: none,
  }
}

fn find_damage(originals: Map<Page, List<u8>>) -> List<Page> uses Card {
  // Each page is read, and it's listed exactly if it reads back wrong.
  claim every page, original in originals {
    any Card.read(source) returned held {
      source == page and result.has(page) == (held != original)
    }
  }

  claim every page in result { originals.has(page) }

  var damaged = List<Page>()
  for page, original in originals {
    invariant every listed in damaged { originals.has(listed) and not _rest.has(listed) }

    if Card.read(page) != original { damaged.push(page) }
  }

  damaged
}
