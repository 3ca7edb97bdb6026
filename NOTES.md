# Notes

## Rules that must always hold

### The town
1. Every house fronts a street, and I can walk from that street to the market square.
2. Streets cross water only on bridges, and a standing wall only at its gates.
3. Streets never cross without a junction, and only share their paving for a short way beside one.
4. Every house stands inside the walls, and never on a street, on the river or on another house.
5. A wall that the town has outgrown survives as a ring road.
6. Only the roads that I asked for, and the river, leave the map. Every field track ends among the
   fields, at least 20 metres inside the edge.

### The eras
7. Each era's house total is enough for its people, and matches the roofs drawn from that era. No two
   eras have the same roof colours, so the roofs of one colour add up to the total beside it. A request
   in which more than 16 eras would build houses is refused, and nothing is printed or saved.
8. The same request draws the same town. Adding a later era, with or without places of its own and in
   whatever order they're given, never moves an older house or a dated place, or renames a bridge or a
   church.
9. The last era's people need as many houses as they fill, rounding up, and keep those whose doors are
   nearest to the market's well, in a straight line. Of two equally far, the newer empties first.
10. The map has exactly as many derelict houses as the chronicle says stood empty in the last era. Each
    is drawn where it stands, in its era's colours, with dark holes in its roof. A town with none shows
    no sign of desertion.

### Places and the directory
11. Each place has a house to itself, or is refused. A place with no date has one that's lived in. A
    dated place has the house of its own era that it would have had then, when all were lived in. It
    keeps that house when a later era empties it, and is drawn derelict.
12. Places and the directory move no house, street or wall, and change no total.
13. Each number is once in the directory and once on the map, in type of at least 12 pixels, with a line
    to the thing that it names. No marker covers another, a name or a place's roof.

### Names and the key
14. A road's name is off the paving of every other road, and its middle is nearer to its own road than to
    any other. A field track counts as another road, and so does a stretch that two roads share.
15. The river's name is on the map, clear of other names, roofs, walls and bridges. It's at least 11
    pixels wherever there's room for that.
16. The key has an old wall exactly when the map does, on either bank, and "Empty house" exactly when the
    map has one. A line that's left out leaves no hole.
17. Each era's totals, and each entry of the directory, take exactly one line of standard error. There
    and in the picture, each run of line feeds and carriage returns in a name is printed as one space.

## Other rules that a user would notice

### The town
- The market is on the bank with more roads. In a tie, it's on the outside of the river's bend.
- There's always a bridge by the market. More are added only where both banks have a quay. If the far
  bank has no road, the bridge leads to a field track.
- Each settled bank has its own closed wall, which runs along the river too, with a gate at each bridge.
  Across a 5 metre river, the gatehouses at the two ends of a bridge may touch.
- An era gets a wall only when it outgrows the standing one, and may build one on one bank or on both.
- A wall leaves some plots vacant, which are drawn as orchards. Later eras fill them first, so a few
  newer roofs stand inside an older ring. A wall is never closer than about 45 metres to the one before,
  so a small town, or a small step in growth, leaves many plots vacant.
- Roads that are close together share a gate, and fork outside it. A road that would run into the river
  follows its bank instead. Roads that would meet both give way, so each leaves the map on its own. No
  gate is added for that, and the map isn't widened.
- A long stretch of wall with no road gets a gate to the fields, if a street can reach it. A track
  runs at least 25 metres into the fields, unless it stops short of a road or another track.

### The eras
- Eras are taken in the order given. Their names are only labels, and two may be alike unless a place
  is dated by that name.
- An era's total is the houses that it built. Churches and market stalls aren't houses.
- When the population falls, nothing is pulled down, and later eras fill the empty houses before they
  build more.
- Of two houses of one era, the newer is the one whose plot was taken later.
- An era that first walls the far bank, and also builds a new wall round the market, "Outgrew its wall,
  and crossed the river". The first era is always "Founded by the bridge, and walled".

### Places and the directory
- A place's ERA has to match exactly, in case too. A place is refused if what follows its WHERE's `@`
  begins with the name of an era that has a colon, and then a colon, even if the part before the first
  colon is an era too. Other colons in a place's name are fine.
- A `church` place is refused if the market's bank has no church.
- Of two doors that are equally near, a place takes the older house.
- Within an era, the churches on the market's bank are listed first.
- The seed gives each listed bridge and church a name that no other bridge or church has.
- A gate's name drops "the" in either case. Two gates, or two places, may have the same name, and a
  bridge or a church keeps its name even if a place has it too.
- The markers of my own places are pale on red, and the rest are red on pale. A marker may cover roofs
  that aren't places. In a huge city, two markers' lines may end too close together to tell apart without
  zooming in.

### Names and the key
- A road's name is near the edge of the map, and on its left as seen by someone who leaves the town. If
  it has no room there, it goes as far out as it can on either side, or else on its own paving, but not
  onto the river. Only if none of those has room is it set smaller, in steps of 7%.
- The river's name is on the water near the edge of the map, or beside a narrow river. If it would be
  under 11 pixels there, it moves to wherever it can be largest. It's broken only at a space, and lies
  across a road or a shore only if it would otherwise be under 11 pixels. The roads' names are set first.
- A road's or the river's name that's too long to fit at any size, with thousands of letters, is left out.
- In a town of up to 10,000 houses, an old wall's name is set in bold, over the roofs and with a pale
  edge, and at 11 pixels if it would be smaller. If it would then meet another name or run off the map,
  it moves along its ring road, and it stays small only if no stretch has room.
- The key's empty house has no era's colours.
