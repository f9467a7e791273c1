Card a.json
  mapping style     hybrid
  block size        4 MiB
  open-block limit  4
  writes            104 of a budget of 8000
  contents          as they were (84 pages read back)

Compared with one.json: DIFFERENT
  mapping style     was block, now hybrid
  block size        was 6 MiB, now 4 MiB
  open-block limit  same

Compared with two.json: SAME
  mapping style     same
  block size        same
  open-block limit  same
  quickest write    same

Compared with three.json: SAME
  mapping style     same
  block size        same
  open-block limit  same

Overall: SAME as two.json

Evidence (slow is over 0.800 ms)
  write                       tries  slow      median  always slow if
  the next page                  28     0    0.400 ms
  the same page again             1     0    0.400 ms  mapping is block
  a new region                   36    36  105.400 ms  mapping is block or hybrid
  back after 2 other regions      1     0    0.400 ms  limit is at most 2
  back after 3 other regions      1     0    0.400 ms  limit is at most 3
  back after 4 other regions      8     8  108.800 ms  limit is at most 4
  back after 8 other regions      1     1  105.400 ms  limit is at most 8
  across an edge at 1.5 MiB       1     0    0.400 ms  block size divides 1.5 MiB
  across an edge at 4 MiB         8     8  105.400 ms  block size divides 4 MiB
  across an edge at 6 MiB         1     0    0.400 ms  block size divides 6 MiB
  across an edge at 8 MiB         1     1  105.400 ms  block size divides 8 MiB
  across an edge at 12 MiB        1     1  108.800 ms  block size divides 12 MiB
  The best fit leaves 0 slow writes unexplained, as noise.
