#!/bin/sh
# One very long sheet, whose short key has the answers of its worked key, under the same numbers.
set -e

lesson="--denominators 2-12 --sheets 1 --questions 20000 --focus mixed --seed 1
  --skills add,subtract,multiply,divide,mixed,related,unrelated,borrow,carry,improper,simplify"
"$PROGRAM" make $lesson > worked
"$PROGRAM" make $lesson --key short > short

test "$(sed '/answer key/q' short | cksum)" = "$(sed '/answer key/q' worked | cksum)"

# Each worked answer's number and last line, less its hint.
sed '1,/answer key/d' worked | awk 'BEGIN { RS = "" } { number = $1; sub(/.*= /, ""); sub(/  .*/, ""); print number, $0 }' > expected
sed '1,/answer key/d' short | sed -n 's/^ *\([0-9]*)\).* = /\1 /p' > answers
test "$(wc -l < answers)" -eq 20000
cmp expected answers
