#!/bin/sh
# The widest search with every mistake ignored, which is when the most questions qualify.
set -e

mistakes=$("$PROGRAM" mistakes | cut -d ' ' -f 1 | paste -s -d , -)
"$PROGRAM" make --denominators 2-100 --max-whole 9 --sheets 30 --questions 100 --focus mixed \
  --skills add,subtract,multiply,divide,mixed,related,unrelated,borrow,carry,improper,simplify \
  --ignore-mistakes "$mistakes" > out 2> err

test ! -s err
test "$(grep -c 'answer key' out)" = 30
grep -q '^      Check the working for: ' out

# In a key, a question is its number and then only a calculation.
test "$(sed -n 's/^ *[0-9]*)  *\([^=]*\)$/\1/p' out | sort -u | wc -l)" = 3000
