# Notes

## Open questions about the spec
None.

## Rules that must always hold
1. A card never gets more writes than my budget allows.
2. When probing ends, a sound card holds what it held before. I'm told of any written page that a faulty one has left wrong.
3. The findings come from reads, writes and their timings, and never from the card's hidden description.
4. A property is given a value only if no other value fits the measurements. Otherwise I'm told that it's unknown. Noise may cost writes or leave a property unknown, but it doesn't give me a wrong answer, short of a fluke at the odds in README.md.
5. With the default budget and noise, a card of any layout is identified, short of a rare fluke.
6. A card passes only if every property was found, and it matches one approved file in everything that file asks for, never by mixing several.
7. A baseline is saved only if every sample, as it was measured, would pass against it. It holds only what was measured, and never replaces a file.
8. The table, the reports and the exit code always give a card the same verdict.
9. No write is sent to the part that `--protect` names, or to any block that could hold a page of it.
10. No card is written to in a run with a protected part until I've been warned, if standard error can be written.

## Other rules that a user would notice
- Every file is read and checked before any card is probed.
- The same file, budget and `--protect` always give the same report.
- An approved card isn't probed. What its file says is taken as known, so the whole budget goes to the card under test.
- A damaged card's report says `Overall: DAMAGED` after its comparisons, even if there's only one.
- The layouts that a card file may describe are the only ones that there can be, and any other is refused. The prober stops once one is left, even by elimination, so a card that never erased would be called page-mapped, with 16 MiB blocks.
- The prober relies on three habits of a simulated card. It closes the open block that was written longest ago, it never skips a write of unchanged data, and if it's page-mapped, it has enough spare blocks never to copy pages to make room.
- Time is simulated, so a run doesn't wait for the times that it reports. No time in a card file's `timing` may be over an hour.
- `quickest_us` can't be null, and has to be a whole number that fits in 64 signed bits.
- If a property is unknown for one sample, `--save` gives that as its reason, and not that the samples differ in it, even if another sample's value was ruled out.
- Anything at the name given to `--save` counts as existing, even a folder or a broken link. If it appears during the probing, it's kept, and the run exits with 2.
- A `--save` name that ends in a slash is refused before probing, since it can only name a folder. So is one whose folder can't be reached for any other reason, such as a loop of links.
