# A Walled Town Grows

Invents the plan of a walled town with a believable past, and draws it as an SVG. You give a river,
some roads and the population in each era. It extends streets from the gates, snaps near misses into
junctions, cuts the blocks into narrow plots, and builds a new wall when the town outgrows the old.
Each era's roofs have their own colour, and the old walls survive as ring roads. You can name houses
of your own, and have them numbered on the map with the market, gates, bridges and churches. If the
town has shrunk, its empty houses are drawn derelict.

## Running it

    stet build
    tmp/main --name Aldermouth --river NW-E --river-name "River Alder" \
      --road N:Highcombe --road "SE:the Coast" --road SSW:Kingsferry --road WSW:Ashby \
      --era 1120:1200 --era 1230:3600 --era 1350:2400 --era 1480:8500 -o aldermouth.svg

Open the file in a browser. The house totals are beside the map, and on standard error:

    1120: 240 houses built, 240 standing
    1230: 480 houses built, 720 standing
    1350: 0 houses built, 720 standing
    1480: 980 houses built, 1,700 standing

| Option | What it gives |
|-|-|
| `--river FROM-TO` | The directions that the river comes from and goes to, at least 90 degrees apart |
| `--road DIRECTION[:PLACE]` | A road, and perhaps where it leads. Repeat it, with roads at least 10 degrees apart |
| `--era NAME:PEOPLE` | An era of 1 to 1,000,000 people. Repeat it, oldest first |
| `--name`, `--river-name` | The plan's title, and the river's name |
| `--river-width N` | From 5 to 200 metres (36) |
| `--household N` | From 1 to 100 people to a house (5) |
| `--seed N` | Another seed gives another town (1) |
| `--place WHERE[@ERA]:NAME` | Names a house, and adds the directory. Repeat it, up to 30 times |
| `--directory` | Adds the directory, even with no places |
| `-o FILE` | Where to save the SVG, which is otherwise printed |

The first three are required. A direction is one of the 16 points of the compass, or degrees clockwise
from north. The exit code is 2 for a mistake in the options, and 1 if the plan couldn't be saved or
failed its checks.

At most 16 eras can build houses, since each has its own roof colours, and more is a mistake in the
options. An era that builds nothing doesn't count, and there may be any number of those.

A road may leave the map off its direction, where it gives way to the river or to other roads. A
village's map can also end before a road or the river has turned to its direction, so that a road may
leave a quarter turn off, and the river about 50 degrees. Only your roads and the river leave the map,
and the field tracks end inside it.

The river's name is set at 11 pixels or more, on the water or by either bank, and in two lines if need
be. If there's no room for that, as with a very long name in a large city, it stays small.

Towns of about 1,000 to 40,000 people look best. A million people take about 6 seconds, and make a
55 MB file. With `--household 1`, they take about a minute and make 275 MB.

## Empty houses

The last era's people need as many houses as they fill, rounding up. The rest stand empty, and are those
whose doors are farthest from the market square's well, in a straight line. Each keeps its era's colours,
but has dark holes in its roof and a grey garden, and the key gains "Empty house". To see them, leave
`--era 1480:8500` out of the command above. Empty houses still count in the totals.

## Places and the directory

Add these to the first command:

    --place "market:The Gilded Eel" --place "SSW@1120:The Old Ferry Inn"

A place takes the free, lived-in house whose door is nearest to WHERE, even if that's well inside its
gate, and its roof gets a bold outline. NAME is everything after the first colon.

| WHERE, in either case | What it's near |
|-|-|
| `market` | The market square's well |
| `bridge` | The middle of the first bridge |
| `church` | The middle of the first church on the market's bank |
| A road's direction | That road's gate, which is at the first bridge if its bank has no wall |
| `anywhere` | Nothing. The seed picks a house that's lived in |

With `@ERA`, it takes only a house that the era built, and a road's gate is where it stood at that
era's end. Dated places choose first, oldest era first, and then the rest. Within an era, and among the
rest, they choose in the order given. Neither a later era nor its places ever move a dated place, so it
keeps its house even if that now stands empty, and is then drawn derelict.

The directory is below the map, and follows the totals on standard error. It lists your places, the
market, the roads' gates, and the oldest twelve bridges and twelve churches, each with its era:

    1. The Gilded Eel (1120)
    2. The Old Ferry Inn (1120)
    3. Market Square (1120)
    4. Highcombe Gate (1480)

Each has a numbered marker on the map, with a thin line to what it names. A gate is named for its first
road's destination, or else its direction. The seed chooses the names of the bridges and churches.

These are mistakes in the options: over 30 places, a blank name, an unknown WHERE, a direction that no
road has, an ERA that has a colon or isn't the name of exactly one era, and a place with no free house
left that it could take.

## How sure it is

**Proved,** for every town that the program finishes. The proofs are about what's joined to what, and
how many there are. They don't say where anything lies, which is checked on every run (below). Reading
the options, drawing the SVG and printing the totals and the directory are only tested.
- From any point where streets meet or bend, a walk along the streets reaches a corner of the market
  square.
- As the town grows, no era removes a street, moves one or forgets a wall.
- Each wall is built with an unbroken ring road from quay to quay. That the road still reaches both
  quays in the finished town is checked on every run.
- Each era builds just the houses that its people lack. The chronicle gives that number, and the running
  total of houses standing. Each house has one roof in its era's list of roofs to draw.
- If at most 16 eras built houses, no two of them are given the same colour for either slope of their
  roofs. Refusing more than 16 is only tested.
- The houses that aren't empty are enough for the last era's people, with none to spare. Which houses
  are empty, and the chronicle's count of them, are only tested.
- Unless a place is refused, each has a house to itself. A dated place's house is of its own era, but
  may be empty. Any other place's house is lived in. Choosing the nearest house, and refusing a place
  only when it has to be refused, are only tested.
- The directory's entries are numbered from 1, with no gap or repeat. What it lists is only tested.

**Checked on every run,** before anything is drawn (src/survey.stet). The checks themselves are only
tested, on towns that were broken on purpose.
- A street runs all the way round the market square.
- Every house faces a street, with its door within a metre of it.
- Streets cross water only on bridges, and standing walls only at gates.
- Streets never cross without a junction, or lie on top of each other away from one.
- Every wall has a ring road from quay to quay, and each old one is inside the next.
- Field tracks, and all other streets but the roads that you asked for, stay at least 20 metres inside
  the map's edge.
- Every house is inside a standing wall, and clear of streets, squares, walls, the river and other
  houses.

**Only tested,** on generated requests with any river, roads and household, and up to 800 houses:
- A town is found, and passes those checks. A rare request may still fail, and then nothing is drawn.
- The SVG has the river, the market, and each roof, street, bridge, wall, tower, gate and ring road
  where the checked town has it. Each era's printed total is the number of its roofs.
- The roofs of each colour add up to the total beside it, or else more than 16 eras would build and the
  request is refused (in villages of 12 to 26 eras, with one river and its roads).
- In the SVG itself, houses front streets that reach the market, and streets cross water only on
  bridges and walls only at gates. As many ways leave the map as you gave roads, and each track ends
  at least 20 metres inside it.
- The empty houses are the farthest from the well. The SVG shows just those as derelict, and has as many
  as its chronicle says stood empty in the last era.
- The key lists an old wall or an empty house exactly when the map has one, and nothing that the map
  lacks.
- A track runs at least 25 metres into the fields, unless it stops short of a road or another track.
- Adding a later era moves no older house, and leaves a ring road where each outgrown wall stood.
- Each road leaves the map on its own (in villages of 60 houses).
- Where a village has just become a town of 2,000 to 4,000 houses, a road that's 30 degrees from the
  river and the other roads leaves within 30 degrees of its direction. Other roads can be further off.
- The names of the roads and the river are on the map, and clear of each other and of the town. Where
  many roads share a gate, their names can be too small to read without zooming in.
- A road's name is off every other road, and nearest to its own. It's set smaller only if its road has
  no stretch with plenty of room.
- The river's name is clear of the bridges too. It's under 11 pixels only if the river has no stretch
  with plenty of room for it, in one line or two.
- The title and the eras' names fit the panel, if they're in ASCII and the font is Liberation Serif.
  The widths of other letters and fonts are estimated.
- Each place in its turn takes the nearest free house that it may. A later era moves no dated place,
  and nor do that era's places, in whatever order they're given (with one river and its roads).
- Apart from the outlines and the markers, places and the directory change nothing on the map, nor its
  scale or any total.
- Each number is once in the directory and once on the map, at 12 pixels or more, with a line to its
  thing. No marker covers another, a name or a place's roof.
- Each total and each entry takes one line of standard error, even if names have line breaks, and a dated
  place gets the era and the name that were written, or is refused (in one small village).
- The directory's lines fit their columns, with the same proviso about letters and fonts.
- The old walls' names are at least 11 pixels, and clear of other names (where eras have short names).

Scripts also draw 24 random towns of 4,000 to 24,000 houses, and a few larger ones. They rely on the
checks above, and count the roofs of all but three. After a change to the layout, run
`slow/many_towns.sh`, which draws 430 more.

**Only tested on a few examples:**
- The same request draws the same picture.
- Lanes snap to junctions.
- Of two houses that are equally far from the well, the newer empties first.
- A fall in the population changes nothing on the map but the empty houses' roofs and gardens, if there
  are no places and the chronicle still fits the page. That deserted streets stand out was judged by eye.
- A later era renames no bridge or church, their names all differ, and they vary with the seed.
- No marker's line crosses another or a name, or runs under another marker, even with thirty places
  round the market of a town of 8,000 houses. The layout only tries for that, so other crowds may have
  a crossing.
- The last eight roof colours are further from every other, by Oklab's measure, than the closest two of
  the first eight are.
