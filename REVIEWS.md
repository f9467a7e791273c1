# Reviews

## 2027-01-08, at afe36f7
**No bug was found.**

### What was tried
All of this used the built program.
- 80,000 generated cards, over the whole range of layouts and timings, with every `--protect` from 0
  to 1023 and budgets from 46 to 100,000. A separate script checked each verbose report against the
  card's file. No true value was ruled out, no budget was passed, and no listed write shared a block
  with a protected page. The verdicts and exit codes were right, and `--lot` agreed in the fifth of
  the runs that were repeated with it. With 100,000 writes and room to probe, every card was found.
- The edges of `--budget` and `--protect`, speeds on each side of twice, and a card that mixes two
  approved files.
- Files that are empty, cut short, doubled, deeply nested, linked or piped, members that are repeated,
  null or out of range, and names with control characters or invalid UTF-8.
- `--save` to links and bad paths, with a full or closed output, and by twelve runs at once.
- The noisiest 8 MiB page-mapped card (27,583 writes, 0.2 s), and a lot of 5,000 cards (23 s).

A damaged card wasn't tried, since no card file can describe one.

### For the owner to decide
NOTES.md or README.md already names each of these gaps. The worst is first.

1. **Probing can make a card rewrite its own protected part, and the report doesn't say so.** The
   first writes push out the blocks that a card arrived with open, wherever those are. Give
   `--protect 8` with `{"mapping": "hybrid", "block_kib": 4096, "open_blocks": 4, "seed": 12}`, and
   the card merges its first 4 MiB during the second write. This was seen by adding debug prints to a
   copy of the simulator. Of seeds 1 to 500, a protected block was merged for 9 at `--protect 8`, 70
   at 64 and 479 at 736. No write is sent there, but the ticket's worry is a card that's pulled while
   that part is being written. Is that risk acceptable, and should the report warn of it?
2. **`--protect` from 737 to 1023 is accepted, and nothing is probed.** This is the open question in
   NOTES.md. A report gives the reason, but `--lot` doesn't:
   `cards/substitute.json -a cards/approved.json --lot --protect 737` shows only UNDECIDED, unknown
   values and 0 writes.
3. **With a tiny budget, a very unlucky good card is called DIFFERENT.** Probe
   `{"mapping": "hybrid", "block_kib": 4096, "open_blocks": 4, "seed": 708789040, "timing": {"stall_percent": 50}}`
   with `--budget 48` or 49, against a baseline saved from cards/approved.json. Every quick write
   stalls, so it's measured at 1.349 ms against 0.407 ms. It's UNDECIDED with a budget of 50, and SAME
   with the default. Finding that seed took a search of 700 million, which fits the README's odds.
