# Reviews

## 2027-01-08, at afe36f7
**No bug was found.**

### What was tried
All of this used the built program.
- 80,000 generated cards, over the whole range of layouts and timings, with every `--protect` from 0
  to 1023 and budgets from 46 to 100,000. A separate script checked each verbose report against the
  card's file. No true value was ruled out, no budget was passed, and no listed write shared a block
  with a protected page. The verdicts and exit codes were right, and `--lot` agreed in the fifth of
  the runs that were repeated with it. With 100,000 writes and room to probe, every card was found.
- The edges of `--budget` and `--protect`, speeds on each side of twice, and a card that mixes two
  approved files.
- Files that are empty, cut short, doubled, deeply nested, linked or piped, members that are repeated,
  null or out of range, and names with control characters or invalid UTF-8.
- `--save` to links and bad paths, with a full or closed output, and by twelve runs at once.
- The noisiest 8 MiB page-mapped card (27,583 writes, 0.2 s), and a lot of 5,000 cards (23 s).

A damaged card wasn't tried, since no card file can describe one.

### For the owner to decide
NOTES.md or README.md already names each of these gaps. The worst is first.

1. **Probing can make a card rewrite its own protected part, and the report doesn't say so.** The
   first writes push out the blocks that a card arrived with open, wherever those are. Give
   `--protect 8` with `{"mapping": "hybrid", "block_kib": 4096, "open_blocks": 4, "seed": 12}`, and
   the card merges its first 4 MiB during the second write. This was seen by adding debug prints to a
   copy of the simulator. Of seeds 1 to 500, a protected block was merged for 9 at `--protect 8`, 70
   at 64 and 479 at 736. No write is sent there, but the ticket's worry is a card that's pulled while
   that part is being written. Is that risk acceptable, and should the report warn of it?
2. **`--protect` from 737 to 1023 is accepted, and nothing is probed.** This is the open question in
   NOTES.md. A report gives the reason, but `--lot` doesn't:
   `cards/substitute.json -a cards/approved.json --lot --protect 737` shows only UNDECIDED, unknown
   values and 0 writes.
3. **With a tiny budget, a very unlucky good card is called DIFFERENT.** Probe
   `{"mapping": "hybrid", "block_kib": 4096, "open_blocks": 4, "seed": 708789040, "timing": {"stall_percent": 50}}`
   with `--budget 48` or 49, against a baseline saved from cards/approved.json. Every quick write
   stalls, so it's measured at 1.349 ms against 0.407 ms. It's UNDECIDED with a budget of 50, and SAME
   with the default. Finding that seed took a search of 700 million, which fits the README's odds.

## 2027-01-08, at d987cb4
**No bug was found.** This review looked where the one above didn't.

### What was tried
- The evidence in 12,000 generated reports. A separate script worked out which layouts fit from just
  the pages and times that `--verbose` lists. It got the same values and the same "could be" lists,
  with 5,529 of the cards undecided. The counts, the medians and the facts under each table agreed too.
- 5,996 of those cards against builds from before `--protect` and from before baselines. The writes,
  reports and exit codes were identical.
- `--save` with 3,000 sets of two to five samples, in both orders, with mixed layouts, small budgets
  and speeds near twice. Each decision and file was right, and with the same options, every sample
  passed against its baseline.
- The README's counts of writes, for page-mapped cards from 2 MiB up and at seven values of `--protect`.
- Options that are joined, cut short or missing their value. `--save` given twice, through a linked
  folder and `..`, and to names of 255 bytes or with shell characters.
- Files with a byte-order mark, UTF-16, escaped names or numbers such as `128.0`, a 1 GiB image, and a
  report piped back in as a card.
- Damaged cards, in an uncommitted copy whose simulator garbles pages. The report, the table, `--save`
  and the exit code all agreed.

### For the owner to decide
Each of these follows a ticket, NOTES.md or README.md. The worst is first.

1. **A card that's far slower at everything but its quickest write passes.** Probe
   `{"mapping": "hybrid", "block_kib": 4096, "open_blocks": 4, "timing": {"erase_us": 3000000, "stall_percent": 50, "stall_us": 5000000}}`
   against a baseline saved from cards/approved.json. It's SAME, though its median write to a new
   region takes 6,298 ms and the sample's takes 120 ms. `--lot` shows only its quickest, 0.402 ms.
   Should the slow writes be compared too?
2. **A card that garbles pages passes without a warning, if they can be restored.** No card file can
   describe one, so this was seen only in the copy. With writes 20 to 24 garbled, a card was SAME, its
   contents were "as they were", and `--save` took it as a sample. The summary counted 115 writes, but
   `--verbose` listed 110, leaving out the five that restored. Should a report name such pages?
3. **A sample can differ from its own baseline under other options,** if the samples are almost twice
   apart in speed. With `--protect 736`, save one from cards/approved.json and
   `{"mapping": "hybrid", "block_kib": 4096, "open_blocks": 4, "seed": 33, "timing": {"write_us": 810, "erase_us": 4000}}`.
   That sample is SAME with `--protect 736` (0.811 ms against 0.407 ms), and DIFFERENT without it
   (0.819 ms). Should samples have to agree more closely than a delivery does?
4. **The default budget is too small for a page-mapped card with blocks of 6 or 8 MiB.**
   `{"mapping": "page", "block_kib": 6144}` is UNDECIDED against itself. For both sizes, each of seeds
   1 to 1,000 needed over 3,000 writes. The README's 6,000 was enough for all but two at 8 MiB, such as
   seed 961, which needs 6,155.
