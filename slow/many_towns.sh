#!/bin/sh
# Draws many more large towns than the gate has time for, and some huge ones. Run it after a change
# to the layout, and give it another seed for other requests. It takes about ten minutes.
#
# Usage: stet build && slow/many_towns.sh [SEED]
set -eu

project=$(cd "$(dirname "$0")/.." && pwd)
export PROGRAM="${PROGRAM:-$project/tmp/main}"
folder=$(mktemp -d)
trap 'rm -rf "$folder"' EXIT
cd "$folder"

"$project/test/large_towns.sh" 400 24000 "${1:-2}"
"$project/test/large_towns.sh" 30 400000 "${1:-2}"
echo "Every town passed."
