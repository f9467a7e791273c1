Card a.json
  mapping style     hybrid
  block size        unknown (could be 4 MiB, 8 MiB, 12 MiB or 16 MiB)
  open-block limit  unknown (could be 1 to 16)
  writes            80 of a budget of 80
  contents          as they were (69 pages read back)

Compared with page.json: DIFFERENT
  mapping style     was page, now hybrid
  block size        was 512 KiB, now unknown (could be 4 MiB, 8 MiB, 12 MiB or 16 MiB)
  open-block limit  was no limit, now unknown (could be 1 to 16)

Evidence (slow is over 0.800 ms)
  write                      tries  slow      median  always slow if
  the next page                 28     0    0.400 ms
  the same page again            1     0    0.400 ms  mapping is block
  a new region                  25    25  105.400 ms  mapping is block or hybrid
  across an edge at 1.5 MiB      1     0    0.400 ms  block size divides 1.5 MiB
  across an edge at 4 MiB        6     6  105.400 ms  block size divides 4 MiB
  across an edge at 6 MiB        1     0    0.400 ms  block size divides 6 MiB
  across an edge at 8 MiB        1     1  105.400 ms  block size divides 8 MiB
  across an edge at 12 MiB       1     1  108.800 ms  block size divides 12 MiB
  The best fit leaves 0 slow writes unexplained, as noise.
