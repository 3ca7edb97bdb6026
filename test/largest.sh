#!/bin/sh
# Draws a city of a million people, and counts each era's roofs in the picture.
set -eu

"$PROGRAM" --river W-E --road N --road SE --road SW \
  --era a:1000 --era b:300000 --era c:200000 --era d:1000000 -o city.svg 2> summary

expect_roofs() {
  drawn=$(grep -c "<use href=\"#roof-$1-" city.svg || true)
  [ "$drawn" = "$2" ] || { echo "era $1 has $drawn roofs, and should have $2"; exit 1; }
}

expect_roofs 1 200
expect_roofs 2 59800
expect_roofs 3 0
expect_roofs 4 140000
grep -q '^d: 140,000 houses built, 200,000 standing$' summary
[ "$(tail -n 1 city.svg)" = '</svg>' ]

# The rest only have to pass the program's own survey. The first three are awkward requests, and
# aren't known to depend on any one part of the layout.

# This city grows sevenfold in one era, by a sharp bend of a wide river.
"$PROGRAM" --river 294-204 --river-width 125 --seed 62 --road 227 --road 107 --road 327 --road 117 \
  --road 7 --era a:128721 --era b:906982 -o city.svg

# This city has 35 roads, nearly all ten degrees apart.
roads=$(seq 1 10 351 | grep -vx 21 | sed 's/^/--road /')
"$PROGRAM" --river 62-261 --seed 857107 $roads \
  --era a:313 --era b:48091 --era c:74882 --era d:106533 --era e:121916 -o city.svg

# This city has five eras, a wide river with a sharp bend, and roads that come in beside the river.
"$PROGRAM" --river 132-224 --river-width 175 --seed 240 --road 199 --road 215 --road 45 --road 113 \
  --road 142 --era a:319 --era b:23041 --era c:67743 --era d:82254 --era e:83551 --household 2 -o city.svg

# This city finds no room for its streets if `within_reach` measures a street's slant from the bridge,
# and not from the old wall.
"$PROGRAM" --river 223-313 --river-width 5 --seed 95 --road 167 --road 348 --road 326 --road 62 \
  --road 113 --era a:16930 --era b:858477 --era c:1000000 -o city.svg
