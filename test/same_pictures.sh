#!/bin/sh
# Compares five pictures with known ones, byte for byte, so that a tidying can't change one unnoticed.
# After a change that's meant to show, look at the new pictures, and then copy in their digests.
set -eu

status=0

expect_picture() {
  known=$1
  shift
  "$PROGRAM" "$@" -o town.svg 2> summary || { cat summary; exit 1; }
  digest=$(sha256sum town.svg | cut -c 1-16)
  [ "$digest" = "$known" ] || { echo "the digest is $digest and not $known, for: $*"; status=1; }
}

# This town has one house too many for its old wall's name to be enlarged.
expect_picture 201117b73cd69a6a --river W-E --road N:Alby --road SW:Tor \
  --era 1100:3000 --era 1300:50001 --directory

# Fourteen eras enlarge the map, and the key has all its lines.
decline=$(for step in $(seq 0 12); do echo "--era $((1010 + 10 * step)):$((3000 - 100 * step))"; done)
expect_picture 92868f19cf850c49 --river W-E --road S:Oxley --era 1000:300 $decline

# The inn is derelict.
expect_picture 7e146177265e4498 --river N-SW --road E:Ely --road NW:Wolds --road S:Cambray \
  --era 1150:900 --era 1280:4200 --era 1349:800 --place E@1280:Inn

# The river's name has no room, and no space to break at.
expect_picture b8c47557f6a4cc63 --river W-E --river-width 5 \
  --river-name "$(printf 'Limpopo%.0s' $(seq 40))" --road S:Oxley --era 1100:3000

# The era's name has a colon, and the road's has a "The" that its gate drops.
expect_picture 2df5c3b8824784a6 --river W-E --road "S:The Salt Marsh" --household 7 \
  --era "Act I: Ashes:7001" --directory

exit $status
