#!/bin/sh
# The widest search that the options allow, with a long sheet for each child in a class.
# slow/largest_ignoring.sh runs this too, with further options, and then reads the file `out`.
set -e

"$PROGRAM" make --denominators 2-100 --max-whole 9 --sheets 30 --questions 100 --focus mixed \
  --skills add,subtract,multiply,divide,mixed,related,unrelated,borrow,carry,improper,simplify \
  "$@" > out 2> err

test ! -s err
test "$(grep -c 'answer key' out)" = 30

# In a key, a question is its number and then only a calculation.
test "$(sed -n 's/^ *[0-9]*)  *\([^=]*\)$/\1/p' out | sort -u | wc -l)" = 3000
