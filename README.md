# A Walled Town Grows

This command invents the plan of a walled town with a believable past, and draws it as an SVG. It's for
a game host who needs a map to show her players. You give it a river, some roads and the population in
each era. It extends streets from the gates, snaps near misses into junctions, cuts the blocks into
narrow plots, and builds a new wall when the town outgrows the old.

Each era's roofs have their own colour, and the old walls survive as ring roads. If the town has shrunk,
its empty houses are drawn derelict. You can also name houses of your own, and have them numbered on the
map with the market, gates, bridges and churches.

## Running it

In the project's folder, build the program and draw a town:

    stet build
    tmp/main --name Aldermouth --river NW-E --river-name "River Alder" \
      --road N:Highcombe --road "SE:the Coast" --road SSW:Kingsferry --road WSW:Ashby \
      --era 1120:1200 --era 1230:3600 --era 1350:2400 --era 1480:8500 -o aldermouth.svg

Open aldermouth.svg in a browser. The house totals are beside the map, and on standard error:

    1120: 240 houses built, 240 standing
    1230: 480 houses built, 720 standing
    1350: 0 houses built, 720 standing
    1480: 980 houses built, 1,700 standing

| Option | What it gives |
|-|-|
| `--river FROM-TO` | The directions that the river comes from and goes to, at least 90 degrees apart |
| `--road DIRECTION[:PLACE]` | A road, and perhaps where it leads. Repeat it, with roads at least 10 degrees apart |
| `--era NAME:PEOPLE` | An era of 1 to 1,000,000 people. Repeat it, oldest first |
| `--name`, `--river-name` | The plan's title, and the river's name |
| `--river-width N` | From 5 to 200 metres (36) |
| `--household N` | From 1 to 100 people to a house (5) |
| `--seed N` | Another seed gives another town (1) |
| `--place WHERE[@ERA]:NAME` | Names a house, and adds the directory. Repeat it, up to 30 times |
| `--directory` | Adds the directory, even with no places |
| `-o FILE` | Where to save the SVG, which is otherwise printed |

The first three are required, and the numbers in brackets are the defaults. A direction is one of the 16
points of the compass, or degrees clockwise from north. The exit code is 2 for a mistake in the options,
and 1 if the plan couldn't be saved or failed its checks.

## Empty houses

The last era's people need as many houses as they fill, rounding up. The rest stand empty, and are those
whose doors are farthest from the market square's well, in a straight line. Each keeps its era's colours,
but has dark holes in its roof and a grey garden, and the key gains "Empty house". To see them, leave
`--era 1480:8500` out of the command above. Empty houses still count in the totals.

## Places and the directory

To name two houses, add these options to the command above:

    --place "market:The Gilded Eel" --place "SSW@1120:The Old Ferry Inn"

A place takes the free, lived-in house whose door is nearest to WHERE, even if that's well inside its
gate, and its roof gets a bold outline. NAME is everything after the first colon.

| WHERE, in either case | What it's near |
|-|-|
| `market` | The market square's well |
| `bridge` | The middle of the first bridge |
| `church` | The middle of the first church on the market's bank |
| A road's direction | That road's gate, which is at the first bridge if its bank has no wall |
| `anywhere` | Nothing. The seed picks a house that's lived in |

With `@ERA`, it takes only a house that the era built, and a road's gate is where it stood at that
era's end. Dated places choose first, oldest era first, and then the rest. Within an era, and among the
rest, they choose in the order given. Neither a later era nor its places ever move a dated place, so it
keeps its house even if that now stands empty, and is then drawn derelict.

The directory is below the map, and follows the totals on standard error. It lists your places, the
market, the roads' gates, and the oldest twelve bridges and twelve churches, each with its era. It begins:

    1. The Gilded Eel (1120)
    2. The Old Ferry Inn (1120)
    3. Market Square (1120)
    4. Highcombe Gate (1480)

Each has a numbered marker on the map, with a thin line to what it names. A gate is named for its first
road's destination, or else its direction. The seed chooses the names of the bridges and churches.

These are mistakes in the options: over 30 places, a blank name, an unknown WHERE, a direction that no
road has, an ERA that has a colon or isn't the name of exactly one era, and a place with no free house
left that it could take.

## Limits

- At most 16 eras can build houses, since each has its own roof colours, and more is a mistake in the
  options. An era that builds nothing doesn't count, and there may be any number of those.
- Towns of about 1,000 to 40,000 people look best. A million people take under ten seconds, and make a
  55 MB file. With `--household 1`, they take about a minute and make 275 MB.
- A rare request may fail, and then nothing is drawn. Try another seed.
- A road may leave the map off its direction, where it gives way to the river or to other roads. A
  village's map can also end before a road or the river has turned to its direction, so that a road may
  leave a quarter turn off, and the river about 50 degrees.
- The river's name is set at 11 pixels or more, on the water or by either bank, and in two lines if need
  be. If there's no room for that, as with a very long name in a large city, it stays small. Where many
  roads share a gate, their names can also be too small to read without zooming in.
- Text is fitted for ASCII letters in Liberation Serif. The widths of other letters and fonts are
  estimated.
- In a crowd of markers, two of their lines may cross.

## How sure it is

**These are proved,** for every town that the program finishes. The proofs say what's joined to what and
how many there are, but not where anything lies.
- A walk along the streets leads from any junction or bend to a corner of the market square.
- No era removes a street, moves one or forgets a wall. Each wall is built with an unbroken ring road
  from quay to quay.
- Each era builds just the houses that its people lack. The chronicle gives that number and the running
  total, and each house has one roof in its era's list of roofs to draw.
- If at most 16 eras built houses, no two are given the same colour for either slope of their roofs.
- The houses that aren't empty are enough for the last era's people, with none to spare.
- Unless a place is refused, each has a house to itself. A dated place's house is of its own era, and any
  other place's is lived in.
- The directory's entries are numbered from 1, with no gap or repeat.

**These are checked on every run,** before anything is drawn. The checks (src/survey.stet) are only
tested, on towns that were broken on purpose.
- Every house faces a street, with its door within a metre of it. It's inside a standing wall, and clear
  of streets, squares, walls, the river and other houses.
- Streets cross water only on bridges, standing walls only at gates, and each other only at junctions.
  They overlap only near a junction, and one runs all the way round the market square.
- Every wall's ring road still runs from quay to quay, and each old wall is inside the next.
- Every street and track but the roads that you asked for stays 20 metres or more inside the map's edge.

**The rest is only tested.** That includes reading the options, refusing a request, drawing the SVG and
printing the totals and the directory. The tests generate towns, mostly of up to 800 houses, and
some of them use just one river and its roads.
- **The layout.** A town is found, a later era moves no older house, and each road leaves the map on its
  own. Where a village has just grown to 2,000 to 4,000 houses, a road that's 30 degrees from the river
  and the other roads leaves within 30 degrees of its direction.
- **The picture.** It shows the town that was checked, the roofs of each colour add up to the total
  beside them, and the key lists just what's on the map.
- **Empty houses.** They're the farthest from the well, just those are drawn derelict, and the chronicle
  counts them.
- **Names.** The roads' and the river's are clear of each other and of the town, and are small only for
  want of room. A road's is by its own road, an old wall's can be read if it's short, and the text in the
  panels fits.
- **Places.** Each takes the nearest free house that it may, and is refused only when it has to be. A later
  era moves no dated place, and places change nothing on the map but their outlines and markers.
- **The directory.** Each number is once in the list and once on the map, with a line to its thing, and no
  marker covers another, a name or a place's roof.

Some things are tested on just a few examples. The same request draws the same picture, lanes snap to
junctions, and the roof colours can be told apart. A fall in the population changes only the empty houses'
roofs and gardens, if there are no places and the chronicle still fits the page. Of two houses that are
equally far, the newer empties first. A later era renames no bridge or church, and the markers' lines can
be followed.

Scripts in test/ also draw 24 random towns of 4,000 to 24,000 houses, and some cities of up to a million
people. They rely on the checks above, and count the roofs of most. After a change to the layout, run
`slow/many_towns.sh`, which draws 430 more.
