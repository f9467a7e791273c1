# Notes

## Open questions about the spec
- **How rare must a wrong answer be?** A stall can look just like an erase, so no budget makes one impossible. The prober drops a layout at odds of a hundred million to one, and a run makes several such comparisons. Longer odds would cost writes: a trillion to one throughout takes about half as many repeats again.
- **Must the contents survive a faulty card?** No card file can describe one, so a run reads back only the pages that it wrote, and keeps no writes in reserve. If a card spoiled some other page, the report would still say "as they were", and a page that's garbled when the budget is spent is reported but not restored. The alternative is to read the whole 1 GiB before and after, and to hold back part of the budget.
- **Is a card different once the approved layout is ruled out, if no one property is?** It's undecided, with exit code 3, since there's no difference to name yet. That happens with `cards/approved.json` against a page-mapped card with 192 KiB blocks, at a budget of 48. The alternative is to exit with 1, and name no property.
- **Is it enough that the contents never change?** The spec says that they're restored when probing ends. Each probing write puts back the bytes that the page already held, so a run that's cut short leaves nothing to undo, and no budget goes on undoing. A card that skipped writes of unchanged data would defeat this. No simulated card does.
- **Which cards can there be?** The spec names none. The candidates are three mapping styles, blocks from 128 KiB to 16 MiB (a power of two, or three times one) and 1 to 16 open blocks. The prober chooses among these, and a card file that describes anything else is refused. It stops once one candidate is left, even by elimination, so a card from outside the list could be taken for one on it: a card that never erased would be called page-mapped, with 16 MiB blocks. The alternative is to wait for two erases, which could take such a card some 2,000 writes in place of 800, and needs a way to report a card that's none of the candidates.
- **Is the approved card probed too?** No. Its layout is taken as known, as from a data sheet, so the whole budget goes to the card under test.

## Rules that must always hold
1. A card never gets more writes than my budget allows.
2. When probing ends, the card holds what it held before.
3. The findings come from reads, writes and their timings, and never from the card's hidden description.
4. A property is given a value only if no other value fits the measurements. Otherwise I'm told that it's unknown.
5. Noise may cost writes or leave a property unknown, but it doesn't give me a wrong answer, short of a fluke at the odds above.
6. A card passes as the approved one only if every property was found and is the same.

## Other rules that a user would notice
- A budget below 48 isn't spent at all, since fewer writes can't show anything.
- Every file is read and checked before any card is probed.
- The same file and budget always give the same report.
- An unknown property still counts as a difference once the approved value has been ruled out.
- With several cards, the exit code is the worst one's: 4, then 1, then 3, then 0.
- A page that reads back wrong gets one more write, if the budget has any left.
- Time is simulated, so a run doesn't wait for the times that it reports. No time in a card file may be over an hour.
- A simulated card closes the open block that was written longest ago. A page-mapped one has enough spare blocks that it never copies pages to make room. The prober relies on both.
