#!/bin/sh
# Draws a city of a million people, with thirty places and a road every ten degrees. Each number has
# to be once on standard error, once in the directory and once on the map. Each road has to have
# its name, and the river's has to be at least 11 pixels.
set -eu

roads=$(seq 0 10 350 | sed 's/.*/--road &:Northampton&/')
places=$(seq 30 | sed 's/^/--place market:Shop/')
"$PROGRAM" --river W-E $roads --era a:1000 --era b:1000000 $places \
  --river-name "The Great Grey-Green Limpopo" -o city.svg 2> summary

[ "$(grep -c '<use href="#roof-' city.svg)" = 200000 ]
[ "$(grep 'class="outline"' city.svg | sort -u | wc -l)" = 30 ]
[ "$(grep -c ' Church (' summary)" = 12 ]

tail -n +3 summary | cut -d . -f 1 > numbers
seq "$(wc -l < numbers)" | cmp - numbers
sed -n 's/.*class="entry"[^>]*>\([0-9]*\)\..*/\1/p' city.svg | cmp - numbers
sed -n 's/.*class="marker".*>\([0-9]*\)<.*/\1/p' city.svg | cmp - numbers

[ "$(grep -o '>to Northampton[0-9]*<' city.svg | sort -u | wc -l)" = 36 ]
metres=$(sed -n 's/^<svg x="36" y="36" width="1400".* \([0-9.]*\)">$/\1/p' city.svg)
size=$(sed -n 's/.*font-size="\([0-9.]*\)".*Limpopo<.*/\1/p' city.svg)
awk -v size="$size" -v metres="$metres" 'BEGIN { exit !(metres > 0 && size * 1400 / metres >= 11) }'
