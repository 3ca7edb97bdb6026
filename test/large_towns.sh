#!/bin/sh
# Draws large towns from random requests, since most layout bugs have needed one. The program surveys
# each town, and this counts each era's roofs. The same arguments give the same requests.
#
# Usage: large_towns.sh [TOWNS [MOST_HOUSES [SEED]]]
set -eu

towns=${1:-24}
most_houses=${2:-24000}
state=${3:-1}
least_houses=4000

# Sets `drawn` to a number from $1 to $2.
draw() {
  state=$((state * 48271 % 2147483647))
  drawn=$(($1 + state % ($2 - $1 + 1)))
}

add_river() {
  draw 0 359; source=$drawn
  draw 90 270; request="$request --river $source-$(((source + drawn) % 360))"
  draw 5 200; request="$request --river-width $drawn"
}

# Some towns have a road or two, and some have one every ten or twenty degrees.
add_roads() {
  draw 0 359; first=$drawn
  draw 1 4; widest=$((20 * drawn * drawn))
  turned=0
  while [ "$turned" -le 350 ]; do
    request="$request --road $(((first + turned) % 360)):$turned"
    draw 10 "$widest"; turned=$((turned + drawn))
  done
}

# The last era is large, and the others are of any smaller size. Sets `totals` to their house totals.
add_eras() {
  draw 1 4; draw 1 $((drawn == 4 ? 100 : 5)); household=$drawn
  request="$request --household $household"
  most=$((most_houses * household))
  draw $((least_houses * household)) $((most < 1000000 ? most : 1000000)); largest=$drawn
  draw 1 6; eras=$drawn
  totals="" standing=0
  for era in $(seq "$eras"); do
    draw 1 $((largest * era / eras))
    people=$((era == eras ? largest : drawn))
    request="$request --era $era:$people"
    needed=$(((people + household - 1) / household))
    built=$((needed > standing ? needed - standing : 0))
    standing=$((standing + built))
    totals="$totals $built"
  done
}

fail() {
  echo "$1, in: $request"
  exit 1
}

for _ in $(seq "$towns"); do
  draw 1 1000000; request="--seed $drawn"
  add_river
  add_roads
  add_eras
  "$PROGRAM" $request -o town.svg 2> summary || fail "$(cat summary)"

  era=0
  for built in $totals; do
    era=$((era + 1))
    roofs=$(grep -c "<use href=\"#roof-$era-" town.svg || true)
    [ "$roofs" = "$built" ] || fail "era $era has $roofs roofs, and should have $built"
    grep "id=\"totals-$era\"" town.svg | tr -d , | grep -q ">$built house" ||
      fail "era $era's printed total isn't $built"
  done
done
