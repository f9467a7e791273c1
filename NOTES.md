# Notes

## Open questions about the spec
None.

## Rules that must always hold
1. A card never gets more writes than my budget allows.
2. When probing ends, the card holds what it held before.
3. The findings come from reads, writes and their timings, and never from the card's hidden description.
4. A property is given a value only if no other value fits the measurements. Otherwise I'm told that it's unknown.
5. Noise may cost writes or leave a property unknown, but it doesn't give me a wrong answer, short of a fluke at the odds below.
6. A card passes only if every property was found, and it matches one approved file in everything that file asks for, never by mixing several.
7. A baseline is saved only if every sample would pass against it. It holds only what was measured, and never replaces a file.
8. The table, the reports and the exit code always give a card the same verdict.
9. No page in the part that `--protect` names is ever written.
10. Without `--protect`, or with `--protect 0`, every card gets the same writes and the same report as before there was such an option, given the same `--budget`. The only exceptions are that `--lot` says why if nothing was probed, and that a `--save` name with no folder to go in is refused before probing.
11. With the default budget and noise, a card of any layout is identified, short of a rare fluke.
12. Given the same `--budget`, every card that's probed gets the same writes and the same verdict as in earlier versions.
13. No card is written to in a run with a protected part until I've been warned, if standard error can be written.

## Other rules that a user would notice
- A budget below 48 isn't spent at all, since fewer writes can't show anything.
- If the budget is below 48 and too much is protected as well, the evidence gives the budget as the reason.
- Probing also keeps out of any block that could hold a protected page, since a card copies a whole block to merge it. The card may still merge a block there that it arrived with open.
- Every file is read and checked before any card is probed.
- The same file, budget and `--protect` always give the same report.
- An unknown property still counts as a difference once the approved value has been ruled out.
- With several cards, the exit code is the worst one's: 4, then 1, then 3, then 0.
- A page that reads back wrong gets one more write, if the budget has any left.
- Time is simulated, so a run doesn't wait for the times that it reports. No time in a card file's `timing` may be over an hour.
- A simulated card closes the open block that was written longest ago. A page-mapped one has enough spare blocks that it never copies pages to make room. The prober relies on both.
- A card's quickest write is the quickest of all its probing writes. A write that restores a garbled page doesn't count.
- `quickest_us` can't be null. It may be any whole number from 1 that fits in 64 signed bits.
- Samples differ in a property only if it was found for both. If it's unknown for one, the reason given is that a property is unknown, even if the other's value was ruled out.
- Anything at the name given to `--save` counts as existing, even a folder or a broken link. If it appears during the probing, it's kept, and the run exits with 2.
- A `--save` name that ends in a slash is refused before probing, since it can only name a folder. So is one whose folder can't be reached for any other reason, such as a loop of links.

### Decided by the owner
- **Above `--protect 736`, a card isn't probed.** The patterns need 288 MiB: 17 regions that can't share a block of 16 MiB, one of them two blocks wide. In less, a card could keep every region open and be misjudged, against rules 4 and 5. So every property is unknown, the evidence or the lot's last line says why, and the exit code is 3.
- **A damaged card's report says `Overall: DAMAGED`** after its comparisons, even if there's only one, so that it agrees with the table and the exit code.
- **A wrong answer is rare, and not impossible,** since a stall can look just like an erase. A layout is dropped at odds of a hundred million to one, and a run makes several such comparisons.
- **The contents needn't survive a faulty card.** A run reads back only the pages that it wrote, and keeps no writes in reserve. If a card spoiled some other page, the report would still say "as they were", and a page that's garbled when the budget is spent is reported but not restored.
- **A card is undecided if the approved layout is ruled out but no one property is,** since there's no difference to name yet.
- **It's enough that the contents never change.** Each probing write puts back the bytes that the page already held, so there's nothing to undo. A card that skipped writes of unchanged data would defeat this, and no simulated card does.
- **The candidates are the only cards that there can be:** three mapping styles, blocks from 128 KiB to 16 MiB (a power of two, or three times one) and 1 to 16 open blocks. A card file that describes anything else is refused. The prober stops once one candidate is left, even by elimination, so a card that never erased would be called page-mapped, with 16 MiB blocks.
- **An approved card isn't probed.** What its file says is taken as known, so the whole budget goes to the card under test.
