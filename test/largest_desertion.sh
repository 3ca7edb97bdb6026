#!/bin/sh
# Draws a city of a million people after a plague, with thirty places. It has to have as many
# derelict roofs as its chronicle says, and every roof that its eras built.
set -eu

places=$(seq 30 | sed 's/^/--place N:Inn/')
"$PROGRAM" --river W-E --road N --road SE --road SW \
  --era a:1000 --era b:1000000 --era c:149 $places -o city.svg 2> summary

grep -q '>199,970 houses stood empty<' city.svg
[ "$(grep -c '<use href="#roof-[0-9-]*-empty"' city.svg)" = 199970 ]
[ "$(grep -c '<use href="#roof-' city.svg)" = 200000 ]
[ "$(grep -c '>Empty house<' city.svg)" = 1 ]

# The thirty houses that are lived in are all by the market, so the places are of the first era.
[ "$(grep -c '^[0-9]*\. Inn[0-9]* (a)$' summary)" = 30 ]
