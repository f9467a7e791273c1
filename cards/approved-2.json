{ "mapping": "hybrid", "block_kib": 4096, "open_blocks": 4, "seed": 2 }
