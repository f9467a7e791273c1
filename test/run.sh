#!/bin/sh
# Tests the output and exit codes of the built program, $PROGRAM. It runs in an empty folder.
set -eu

# Runs a command, saves what it prints in the files out and err, and checks its exit code.
expect_exit() {
  expected_code=$1
  shift
  code=0
  "$@" > out 2> err || code=$?
  if [ "$code" != "$expected_code" ]; then
    echo "$*: expected exit code $expected_code, but got $code: $(cat err)"
    exit 1
  fi
}

expect_text() {
  grep -qF -- "$2" "$1" || { echo "expected '$2' in $1, but got: $(cat "$1")"; exit 1; }
}

echo '{"mapping": "block", "block_kib": 12288, "open_blocks": 16}' > card.json
expect_exit 0 "$PROGRAM" card.json
expect_text out 'mapping style     block'
expect_text out 'block size        12 MiB'
expect_text out 'open-block limit  16'

expect_exit 3 "$PROGRAM" card.json --budget 60
expect_text out '60 of a budget of 60'

expect_exit 2 "$PROGRAM" missing
expect_text err 'no such file or folder'

# The card that takes the most writes, with the slowest timing and the largest budget.
cat > hardest.json <<END
{"mapping": "page", "block_kib": 8192, "seed": -9223372036854775808,
 "timing": {"write_us": 900000000, "erase_us": 3600000000, "jitter_percent": 100,
            "stall_percent": 50, "stall_us": 3600000000}}
END
expect_exit 0 "$PROGRAM" hardest.json --budget 72057594037927936 --verbose
expect_text out 'block size        8 MiB'

# The same card in the least room that can be probed, and with the most that can be protected.
expect_exit 0 "$PROGRAM" hardest.json --budget 72057594037927936 --verbose --protect 736
expect_text out 'block size        8 MiB'
awk '$1 ~ /^[0-9]+$/ { listed++; if ($2 < 736 * 64) exit 1 } END { if (!listed) exit 1 }' out
expect_exit 3 "$PROGRAM" hardest.json --budget 72057594037927936 --protect 1023
expect_text out 'protected         the first 1023 MiB'

# The warning comes before any report, and a run goes on without it if standard error is full,
# closed, or a pipe that nobody reads.
expect_exit 0 "$PROGRAM" card.json --protect 8
expect_text err "don't pull a card"
"$PROGRAM" card.json --protect 8 > both 2>&1
cat err out | cmp - both
mkfifo unread
exec 3<> unread 4> unread 3<&-
for redirect in '2> /dev/full' '2>&-' '2>&4'; do
  eval '"$PROGRAM" card.json --protect 8 > unwarned' "$redirect"
  cmp out unwarned
done
exec 4>&-

# The longest times make a baseline that reads back, and it can be saved in another folder.
mkdir saved
expect_exit 0 "$PROGRAM" hardest.json --budget 100000 --save saved/gold.json
expect_exit 0 "$PROGRAM" hardest.json --budget 100000 -a saved/gold.json -a card.json
expect_text out 'Overall: SAME as saved/gold.json'
[ "$(ls -A saved)" = gold.json ]

# Whatever has the name is left alone, even a link that leads nowhere.
ln -s nowhere link
for name in saved/gold.json saved link; do
  expect_exit 2 "$PROGRAM" card.json --save "$name"
  expect_text err exists
  [ ! -s out ]
done
[ ! -e nowhere ]

# A name whose folder isn't one is refused before any probing, and nothing is created.
ln -s loop loop
before=$(ls -AR)
for name in missing/gold.json missing/./gold.json missing/../gold.json missing/ \
  card.json/gold.json link/gold.json loop/./gold.json "$PWD/missing/gold.json"; do
  expect_exit 2 "$PROGRAM" card.json --save "$name" --protect 8
  expect_text err "flashprobe: $name: "
  [ ! -s out ]
  [ "$(wc -l < err)" -eq 1 ]
done
[ "$(ls -AR)" = "$before" ]

# A link to a folder is as good as the folder, which needn't be under the working one.
mkdir inner
ln -s ../saved inner/linked
(cd inner && expect_exit 0 "$PROGRAM" ../card.json --save linked/second.json)
[ -s saved/second.json ]

# A delivery ten times the usual size.
expect_exit 0 "$PROGRAM" $(yes card.json | head -n 500) -a saved/gold.json -a card.json --lot
expect_text out 'Lot of 500: 500 same, 0 different, 0 undecided, 0 damaged'
