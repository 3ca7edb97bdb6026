# Reviews

## 2027-01-07, at 5e05e3d
**I found no bug.** Five things are left for the owner to decide, below.

### What I tried
- 21,500 random requests of 1 to 100,000 houses, with up to 17 eras, 36 roads and 30 places, each read
  back from its SVG. None failed or panicked. The totals, the derelict houses and the key were right, each
  place had a house that it may take, and no marker covered another. On about 4 in 10, I also left out
  the later eras: no house moved, and no bridge or church was renamed. For places, see 2.
- 14,000 more, for where the roads go. In 14 of them a road left the map and came back in near its edge.
- A million houses with 36 roads, or with 16 eras and a plague, and 30 places (28 s each), and 5,000 eras.
- Names with markup, control characters, bad UTF-8, colons and `@`. The SVG was always well formed.
- Saving through a link, to a pipe, to a full disk and to a missing folder. A refusal keeps the old file.
- I looked at a dozen of the pictures in Chromium.

### For the owner to decide, worst first
1. **A dated place can be a boarded-up house, with no warning.** This is NOTES.md's open question.
   `--river N-SW --road E:Ely --road NW:Wolds --road S:Cambray --era 1150:900 --era 1280:4200
   --era 1349:800 --place E@1280:Inn` exits with 0 and lists "1. Inn (1280)" like any other place. Only
   its roof shows that it's derelict. The ticket says that a boarded-up inn is no use, and rule 15 says
   that it mustn't move.
2. **A later era's `anywhere` place moves an earlier era's, if it's given first.** Draw `--river W-E
   --road S:Oxley --era 1100:300 --place anywhere@1100:Den`. Then add `--era 1200:900`, and put
   `--place anywhere@1200:Mill` before the Den. The Den moves 73 metres, though the Mill could never take
   its house. It stays if the Mill is given last, or if only the era is added, so rule 15 holds to the
   letter. But a host who extends her town's history may move a place that her players know.
3. **A road that's alone on its bank can leave a quarter turn off its direction.** In `--river N-SE
   --road E:Ely --road ENE:Hull --road NNW:York --era 1100:650`, the road to York leaves the map
   west-south-west of its middle, since the map ends soon after the bridge. The owner has allowed for
   roads that give way, but may not have meant this much. A road's name was over 70 degrees off in 31 of
   6,000 towns with one to six roads at points of the compass.
4. **A long river name can be too small to read, with no crowd of roads.** `--seed 294993 --river 272-92
   --river-width 22 --river-name "The Great Grey-Green Limpopo" --road 201 --road 215 --era a:2690
   --era b:3324 --era c:4358 --era d:7595 --era e:14122 --era f:23518` sets it at 4.6 pixels. NOTES.md
   lets a name shrink, but it and README.md warn of tiny ones only where many roads crowd together.
5. **A place that's dated by an era with a colon may get another era, and isn't refused.** NOTES.md says
   that such an era can't date a place. `--river W-E --road S --era Age:400 --era "Age: Iron:900"
   --place "market@Age: Iron:Inn"` lists "Iron:Inn (Age)". Without the era `Age`, it's refused.

## 2027-01-07, a second look, at 908c0bc
**I found one bug,** and one more thing for the owner to decide. I didn't go over the five above again.

### The bug: a road's name can be printed on another road
    --seed 11 --river W-E --road W:Northampton --road NW:Alby --road S:Canterbury \
      --road ESE:Winchester --era 1100:500

- **The right answer:** "to Alby" is by the road to Alby, and can't be taken for another road's name. It's
  all that tells a player which way to turn at the fork north of the bridge.
- **What it did:** it exits with 0, and prints the whole of "to Alby" along the paving of the road to
  Northampton, after the fork. That road then has two names, and the road to Alby seems to have none.
- **Another,** with the default seed: `--river SSW-ESE --road WSW:Wolds --road SSE:Highcombe --road SE:Ely
  --road SW:York --road ESE:Northampton --era 1100:500` prints "to Wolds" on the road to York.
- **How often:** of 4,972 towns with two to five roads at points of the compass, 24 had over half of a
  name on another road, and 374 had some of one. The name is on its own road's left, as NOTES.md says. But
  the owner has allowed only for small names, where dozens of roads crowd, and these are at full size.

### For the owner to decide
**In a village, the river can meet the map's edge 50 degrees off its direction.** In `--seed 1575 --river
WNW-S --river-width 200 --road WSW --era 1000:600`, it comes in at the top of the map, north-north-west of
the middle, and runs almost straight. It was over 45 degrees off, as seen from the middle, in 42 of 11,000
towns, and up to 48 at the default width. README.md warns of this for roads, but not for the river.

### What I tried
- 18,000 random requests, read back from their SVGs. 1,272 were at the limits: right-angled rivers of 5 or
  200 metres, roads along the river or 10 degrees apart, and up to 16 eras. None failed or panicked.
- In 13,000 of them, as many roads left the map as were given, each had its name, and no name of a road
  was on the water. In towns of up to 10,000 houses, the old walls' names were at least 11 pixels, even
  with long era names, and none hid most of a place's roof.
- In the other 4,972, each gate in the directory was the one that its road leaves by, each place had the
  nearest free house that's lived in, the derelict houses were the farthest, and no road met a tower.
- 40,000 cramped villages, for a key that lists a church when the map has none. Each had a church.
- Negative years, extreme seeds, Unicode blanks, and names in Cyrillic, Greek, Hebrew and Arabic.
- Four runs that save to one file at once, which left one whole picture, and a save that's cut short,
  which kept the old file. A closed or full standard output exits with 1.
- I looked at nine pictures in Chromium, one of them of a million people after a plague.
