#!/bin/sh
# Builds the program, has it probe every layout with 12 kinds of timing and ten seeds for each, and
# expects the right answer every time. That's 59,400 runs, and takes about five minutes.
# An argument is passed to --protect. With 736, the least room, it takes about twice as long.
set -eu

seeds=10
protect=${1:-0}

scratch=$(mktemp -d)
trap 'rm -rf "$scratch"' EXIT
cd "$(dirname "$0")/.."
stet build -o "$scratch/flashprobe"
cd "$scratch"

# From no noise to the most that's allowed: write_us, erase_us, jitter_percent, stall_percent and
# stall_us. The quickest erase, and stalls that last about as long, are the hardest to tell apart.
timings='400 3000 0 0 1
400 3000 20 2 100000
400 1600 100 0 1
400 1600 100 10 100000
400 1600 50 25 3000
400 1600 0 50 100000
400 1600 100 50 1500
400 1600 100 50 100000
1 4 100 50 4
1 3600000000 100 50 3600000000
25 5000 70 35 60
900000000 3600000000 100 50 3600000000'

runs=0

# Its argument is the members that give a layout. Each run has a seed of its own.
sweep() {
  echo "{$1}" > approved.json
  count=0
  while read -r write erase jitter stalls stall; do
    end=$((count + seeds))
    while [ "$count" -lt "$end" ]; do
      count=$((count + 1))
      echo "{$1, \"seed\": $((runs + count)), \"timing\": {\"write_us\": $write," \
        "\"erase_us\": $erase, \"jitter_percent\": $jitter, \"stall_percent\": $stalls," \
        "\"stall_us\": $stall}}" > "card-$count.json"
    done
  done <<END
$timings
END

  code=0
  ./flashprobe card-*.json --approved approved.json --budget 100000 --protect "$protect" > out \
    || code=$?
  if [ "$code" != 0 ] || [ "$(grep -c ': SAME$' out)" != "$count" ]; then
    echo "{$1}: the exit code was $code, and these cards weren't the same:"
    awk '/^Card / { card = $2 } /^Compared / && !/: SAME$/ { system("cat " card) }' out
    exit 1
  fi

  runs=$((runs + count))
}

for kib in 128 192 256 384 512 768 1024 1536 2048 3072 4096 6144 8192 12288 16384; do
  sweep "\"mapping\": \"page\", \"block_kib\": $kib"
  for limit in $(seq 16); do
    sweep "\"mapping\": \"block\", \"block_kib\": $kib, \"open_blocks\": $limit"
    sweep "\"mapping\": \"hybrid\", \"block_kib\": $kib, \"open_blocks\": $limit"
  done
done

echo "$runs runs, and none was misjudged"
