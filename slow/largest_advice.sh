#!/bin/sh
# Advice on the widest search, which has to take no more than twice as long as making its sheets.
set -e

widest="--denominators 2-100 --max-whole 9 --focus mixed
  --skills add,subtract,multiply,divide,mixed,related,unrelated,borrow,carry,improper,simplify"

start=$(date +%s)
"$PROGRAM" make $widest > out
limit=$((2 * ($(date +%s) - start)))

# The most questions qualify in the first, and the most are lacking something in the second.
for options in "--questions 100000000" "--skills mixed --denominators 13-100 --max-whole 1"; do
  start=$(date +%s)
  "$PROGRAM" advise $widest $options > out
  test $(($(date +%s) - start)) -le $limit
  grep -q '^[0-9]* with --' out
done
