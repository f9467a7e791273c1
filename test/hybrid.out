Card hybrid
  mapping style     hybrid
  block size        4 MiB
  open-block limit  4
  writes            110 of a budget of 8000
  contents          as they were (88 pages read back)

Evidence (slow is over 0.814 ms)
  write                       tries  slow      median  always slow if
  the next page                  28     1    0.448 ms
  the same page again             1     0    0.452 ms  mapping is block
  a new region                   39    39  120.161 ms  mapping is block or hybrid
  back after 2 other regions      1     0    0.410 ms  limit is at most 2
  back after 3 other regions      1     0    0.460 ms  limit is at most 3
  back after 4 other regions     10    10  116.022 ms  limit is at most 4
  back after 8 other regions      1     1  117.582 ms  limit is at most 8
  across an edge at 1.5 MiB       1     0    0.446 ms  block size divides 1.5 MiB
  across an edge at 4 MiB         9     9  114.171 ms  block size divides 4 MiB
  across an edge at 6 MiB         1     0    0.409 ms  block size divides 6 MiB
  across an edge at 8 MiB         1     1  123.922 ms  block size divides 8 MiB
  across an edge at 12 MiB        1     1  124.864 ms  block size divides 12 MiB
  The best fit leaves 1 slow write unexplained, as noise.
