Card p.json
  mapping style     page
  block size        16 MiB
  open-block limit  no limit
  writes            784 of a budget of 8000
  contents          as they were (168 pages read back)

Evidence (slow is over 0.800 ms)
  write          tries  slow    median  always slow if
  the next page    672     0  0.400 ms
  a new region      96     0  0.400 ms  mapping is block or hybrid
  A page-mapped card with blocks under 16 MiB would have erased at one of the fast writes.
  The best fit leaves 0 slow writes unexplained, as noise.

Card q.json
  mapping style     page
  block size        256 KiB
  open-block limit  no limit
  writes            166 of a budget of 8000
  contents          as they were (152 pages read back)

Evidence (slow is over 0.800 ms)
  write          tries  slow    median  always slow if
  the next page    131    10  0.400 ms
  a new region      19     0  0.400 ms  mapping is block or hybrid
  A page-mapped card with blocks under 256 KiB would have erased at one of the fast writes.
  One write in every 16 was slow, 10 times running from write 22, as if it began a new block.
  The best fit leaves 0 slow writes unexplained, as noise.
