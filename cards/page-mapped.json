{ "mapping": "page", "block_kib": 2048 }
