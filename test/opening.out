Card p.json
  mapping style     unknown (could be block, hybrid or page)
  block size        unknown (could be 128 KiB to 16 MiB)
  open-block limit  unknown (could be 1 to 16 or no limit)
  writes            48 of a budget of 48
  contents          as they were (48 pages read back)

Evidence (slow is over 0.800 ms)
  write          tries  slow    median  always slow if
  the next page     28     0  0.400 ms
  a new region       4     4  3.400 ms  mapping is block or hybrid
  The best fit leaves 0 slow writes unexplained, as noise.

Every write
  write   page      time        pattern
      1      0  3.400 ms  slow  warm-up
      2   3072  0.400 ms        warm-up
      3   6144  0.400 ms        warm-up
      4   9216  0.400 ms        warm-up
      5  12288  0.400 ms        warm-up
      6  15360  0.400 ms        warm-up
      7  18432  0.400 ms        warm-up
      8  21504  0.400 ms        warm-up
      9  24576  3.400 ms  slow  warm-up
     10  27648  0.400 ms        warm-up
     11  30720  0.400 ms        warm-up
     12  33792  0.400 ms        warm-up
     13  36864  0.400 ms        warm-up
     14  39936  0.400 ms        warm-up
     15  43008  0.400 ms        warm-up
     16  46080  0.400 ms        warm-up
     17  49152  3.400 ms  slow  a new region
     18  49153  0.400 ms        the next page
     19  49154  0.400 ms        the next page
     20  49155  0.400 ms        the next page
     21  49156  0.400 ms        the next page
     22  49157  0.400 ms        the next page
     23  49158  0.400 ms        the next page
     24  49159  0.400 ms        the next page
     25  52224  3.400 ms  slow  a new region
     26  52225  0.400 ms        the next page
     27  52226  0.400 ms        the next page
     28  52227  0.400 ms        the next page
     29  52228  0.400 ms        the next page
     30  52229  0.400 ms        the next page
     31  52230  0.400 ms        the next page
     32  52231  0.400 ms        the next page
     33  55296  3.400 ms  slow  a new region
     34  55297  0.400 ms        the next page
     35  55298  0.400 ms        the next page
     36  55299  0.400 ms        the next page
     37  55300  0.400 ms        the next page
     38  55301  0.400 ms        the next page
     39  55302  0.400 ms        the next page
     40  55303  0.400 ms        the next page
     41  58368  3.400 ms  slow  a new region
     42  58369  0.400 ms        the next page
     43  58370  0.400 ms        the next page
     44  58371  0.400 ms        the next page
     45  58372  0.400 ms        the next page
     46  58373  0.400 ms        the next page
     47  58374  0.400 ms        the next page
     48  58375  0.400 ms        the next page
