#!/bin/sh
# Draws a city of a million people, with thirty places and a road every ten degrees. Each number has
# to be once on standard error, once in the directory and once on the map.
set -eu

roads=$(seq 0 10 350 | sed 's/^/--road /')
places=$(seq 30 | sed 's/^/--place market:Shop/')
"$PROGRAM" --river W-E $roads --era a:1000 --era b:1000000 $places -o city.svg 2> summary

[ "$(grep -c '<use href="#roof-' city.svg)" = 200000 ]
[ "$(grep 'class="outline"' city.svg | sort -u | wc -l)" = 30 ]
[ "$(grep -c ' Church (' summary)" = 12 ]

tail -n +3 summary | cut -d . -f 1 > numbers
seq "$(wc -l < numbers)" | cmp - numbers
sed -n 's/.*class="entry"[^>]*>\([0-9]*\)\..*/\1/p' city.svg | cmp - numbers
sed -n 's/.*class="marker".*>\([0-9]*\)<.*/\1/p' city.svg | cmp - numbers
