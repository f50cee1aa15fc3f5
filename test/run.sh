#!/bin/sh
# Tries the built program, $PROGRAM, on the files in example/. It runs in an empty folder.
set -eu

cp "$(dirname "$0")"/../example/*.json .

"$PROGRAM" deal.json signed.json corrections.json --print json > out
grep -F '"venue_pays": 4400.00' out

# Once the supplement is paid, there's nothing more to pay.
"$PROGRAM" deal.json signed.json corrections.json --print signed > next.json
echo '[]' > none.json
"$PROGRAM" deal.json next.json none.json --print json > out
grep -F '"payment": "nothing"' out

# README.md's second reopening, in which a recount loses a bonus.
echo '[{"type": "takings", "performance": "fri", "attendance": 399}]' > recount.json
"$PROGRAM" deal.json next.json recount.json > out
grep -Fx 'Lantern Players repays Harbor Arts Center 1,000.00.' out

# A refusal prints no settlement.
code=0
"$PROGRAM" deal.json next.json corrections.json > out 2> err || code=$?
test "$code" = 1
test ! -s out
grep -F 'is already in the books' err

# A signed file that couldn't be written mustn't look like a success.
if [ -c /dev/full ]; then
  code=0
  "$PROGRAM" deal.json signed.json corrections.json --print signed > /dev/full 2> err || code=$?
  test "$code" = 3
  grep -F 'the output is incomplete' err
fi
