{
  "mapping": "hybrid",
  "block_kib": 6144,
  "open_blocks": 2,
  "timing": { "write_us": 900, "erase_us": 5000, "jitter_percent": 40, "stall_percent": 5 },
  "seed": 7
}
