#!/bin/sh
# The widest search with every mistake ignored, which is when the most questions qualify.
set -e

mistakes=$("$PROGRAM" mistakes | cut -d ' ' -f 1 | paste -s -d , -)
"$(dirname "$0")/../test/largest.sh" --ignore-mistakes "$mistakes"
grep -q '^      Check the working for: ' out
