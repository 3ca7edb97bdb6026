// These tests run the real main on a simulated machine.
import server/scenarios { CommandResult, run_command }
import ./drawing/gardens
import ./drawing/listing
import ./drawing/markers
import ./drawing/reading { Element, Plan }
import ./drawing/ring_roads
import ./drawing/river_name
import ./drawing/road_names
import ./drawing/roofs
import ./drawing/rules
import ./geometry { Point, distance }

fn with_tool(scene: fn()) { scenarios.run(main, autostart: false, scene) }

// `report` is all of standard error, and `entries` are its lines that follow the totals.
data Saved { svg: Text, plan: Plan, report: Text, entries: List<Text> }

// Runs a sound request. In every picture, the tracks have to end inside.
fn save(arguments: Str) -> Saved {
  run = run_command("{arguments} -o town.svg")
  expect run.exit_code == 0 and run.stdout == ""
  svg = scenarios.read_file("town.svg") else panic("the picture was saved")
  plan = Plan(svg)
  rules.expect_tracks_to_end_inside(plan)
  entries = run.stderr.lines()[arguments.count("--era ")..].map(line => "{line}")
  Saved { svg, plan, report: run.stderr, entries }
}

// The mistake has to be explained, with nothing printed or saved.
fn expect_refusal(arguments: Str, explanation: Str) {
  for out in ["", " -o refused.svg"] {
    run = run_command("{arguments}{out}")
    expect run.exit_code == 2 and run.stdout == "" and run.stderr.contains(explanation)
    expect scenarios.read_file("refused.svg") is none
  }
}

// Returns the entries. The picture has to have the same ones, and a marker for each that can be
// followed.
fn Saved.directory(self) -> List<Text> {
  expect listing.lines_in(@svg) == @entries
  markers.expect_to_be_clear(@svg)
  markers.expect_lines_that_can_be_followed(@svg)
  @entries
}

fn Saved.marked_points(self) -> List<Point> { markers.found_in(@svg).map(marker => marker.end) }

// Returns the path round each place's roof.
fn Saved.outlines(self) -> List<Text> {
  @plan.having("class", "outline").map(outline => "{outline.get("d")}")
}

fn Saved.key_has(self, caption: Str) -> Bool {
  reading.key_lines(@svg).any(line => line.text == caption)
}

// The key has to have them if there are any.
fn Saved.derelict_roofs(self) -> List<Element> {
  derelict = reading.derelict_roofs(@svg)
  expect @key_has("Empty house") != derelict.is_empty()
  derelict
}

test "it reports each era's houses" with scenarios {
  with_tool(() => {
    run = run_command("--river W-E --road N --era 1100:300 --era 1350:200 --era 1400:301")
    expect run.exit_code == 0
    expect run.stderr == """
      1100: 60 houses built, 60 standing
      1350: 0 houses built, 60 standing
      1400: 1 house built, 61 standing

      """
  })
}

test "a mistake in the request is explained, and nothing is drawn" with scenarios {
  (arguments, explanation) = each(
    ("--road N --era a:9", "--river is needed"),
    ("--river W-E --era a:9", "--road: give at least one"),
    ("--river W-E --road N", "--era: give at least one"),
    ("--river W-NW --road N --era a:9", "at least 90 degrees apart"),
    ("--river W-E --road N --road 5 --era a:9", "within 10 degrees"),
    ("--river W-E --road up --era a:9", "has to be a direction"),
    ("--river W-E --road N --era a:0", "1 to 1000000 people"),
    ("--river W-E --road N --era a:9 --household 0", "--household"),
    ("--river W-E --road N --era a:9 --river-width 201", "--river-width"),
  )
  with_tool(() => expect_refusal(arguments, explanation))
}

test "it prints the picture, or saves the same one" with scenarios {
  with_tool(() => {
    arguments = "--river W-E --road N --era 1100:50"
    printed = run_command(arguments).stdout
    expect printed.starts_with("<svg ")
    expect run_command("{arguments} -o town.svg").stdout == ""
    expect scenarios.read_file("town.svg") == printed

    failed = run_command("{arguments} -o missing/town.svg")
    expect failed.exit_code == 1 and failed.stderr.contains("no such file or folder")
  })
}

test "the plan names its river, its roads and its old walls" with scenarios {
  with_tool(() => {
    svg = run_command(
      "--river W-E --river-name Alder --road S:Ashby --era 1100:300 --era 1300:3000"
    ).stdout
    for name in ["Alder", "to Ashby", "Wall of 1100"] { expect svg.contains(">{name}</text>") }
    expect not svg.contains("Wall of 1300</text>")
  })
}

const aldermouth: Text = "--name Aldermouth --river NW-E --river-name 'River Alder'"
  + " --road N:Highcombe --road 'SE:the Coast' --road SSW:Kingsferry --road WSW:Ashby"
  + " --era 1120:1200 --era 1230:3600 --era 1350:2400 --era 1480:8500"

const one_bank: Text = "--river W-E --road S:Oxley --era 1100:300"

test "four roads leave Aldermouth, and its two tracks end among the fields" with scenarios {
  set_time_limit(120s)
  with_tool(() => {
    plan = save(aldermouth).plan
    expect plan.count_exits() == 4 and plan.tracks().size == 2
  })
}

test "a bridge to a bank with no road leads to a track, which ends inside the map" with scenarios {
  with_tool(() => {
    plan = save(one_bank).plan
    expect plan.count_exits() == 1 and plan.tracks().size == 1
  })
}

const crossroads: Text = "--river N-S --road E:Ashby --road W:Kingsferry"

// Returns the options for eras named a, b, c and so on.
fn lettered_eras(populations: [Int]) -> Text {
  List.filled_by(populations.size, at => "--era {Char(u8(97 + at))}:{populations[at]}").join(" ")
}

fn steady_growth(eras: Size, step: Int) -> Text {
  lettered_eras(List.filled_by(eras, at => step * (at + 1)))
}

fn roofs_at_crossroads(arguments: Str) -> List<Int> {
  roofs.count_by_colour(save("{crossroads} {arguments}").svg)
}

test "ten eras that build have ten roof colours" with scenarios {
  set_time_limit(120s)
  with_tool(() => {
    eras = "--era 1:1000 --era 2:1200 --era 3:1400 --era 4:1700 --era 5:2000 --era 6:2400"
      + " --era 7:2800 --era 8:3300 --era 9:4000 --era 10:5000"
    expect roofs_at_crossroads(eras) == [200, 40, 40, 60, 60, 80, 80, 100, 140, 200]
  })
}

test "sixteen eras that build have sixteen roof colours" with scenarios {
  set_time_limit(120s)
  with_tool(() => {
    expect roofs_at_crossroads(steady_growth(16, 500)) == List.filled(16, 100)
  })
}

test "seventeen eras that build are refused, and nothing is printed or saved" with scenarios {
  with_tool(() => expect_refusal("{crossroads} {steady_growth(17, 100)}", "16"))
}

test "an era that builds nothing takes no colour, even after the sixteenth" with scenarios {
  set_time_limit(120s)
  with_tool(() => {
    eras = lettered_eras([100, 200, 150] + List.filled_by(14, at => 300 + 100 * at) + [1600])
    expect roofs_at_crossroads(eras) == List.filled(16, 20)
  })
}

test "an era whose newcomers fit in the standing houses takes no colour" with scenarios {
  with_tool(() => {
    expect roofs_at_crossroads("--household 100 {steady_growth(17, 50)}") == List.filled(9, 1)
  })
}

// Each era brings this many people, or loses them.
type Newcomers = Int where -3 <= it <= 12
type LongHistory = List<Newcomers> where 12 <= it.size <= 26
type SmallHousehold = Household where it <= 4

test "any history's roofs add up by colour, or else too many of its eras build" (
  history: LongHistory,
  household: SmallHousehold,
) with scenarios {
  set_time_limit(120s)
  var populations = List<Int>(), totals = List<Int>(), people = 100
  for change in history {
    people += change
    populations.push(people)
    built = people.ceil_div(household) - totals.sum()
    if built > 0 { totals.push(built) }
  }

  with_tool(() => {
    arguments = "--household {household} {lettered_eras(populations)}"
    if totals.size <= 16 {
      expect roofs_at_crossroads(arguments) == totals
    } else {
      expect_refusal("{crossroads} {arguments}", "16")
    }
  })
}

test "the key has an old wall only for a town that outgrew one" with scenarios {
  set_time_limit(120s)
  (arguments, standing_walls, is_listed) = each(
    ("{aldermouth}", 2, true),
    ("{one_bank}", 1, false),
    ("{crossroads} --era 1100:1000 --era 1200:1200", 2, false),
  )
  with_tool(() => {
    saved = save(arguments)

    // A wall is drawn as a side to the land and a side to the river.
    expect saved.plan.having("class", "wall").size == 2 * standing_walls
    expect saved.key_has("Old wall, now a ring road") == is_listed
  })
}

test "roads that share a gate list it once, and one on an open bank has the bridge's"
    with scenarios {
  with_tool(() => {
    saved = save("--river W-E --road S:Oxley --road 190:Mere --road N --era 1100:300 --directory")
    lines = saved.directory()
    expect lines.size == 5
    expect lines[..3] == ["1. Market Square (1100)", "2. Oxley Gate (1100)", "3. North Gate (1100)"]
    expect lines[3].ends_with(" Bridge (1100)") and lines[4].ends_with(" Church (1100)")

    // The river is 36 metres wide, and the wall is just behind its shore.
    ends = saved.marked_points()
    expect distance(ends[2], ends[3]) < 25.0
  })
}

test "each gate has the era of its own bank's standing wall" with scenarios {
  with_tool(() => {
    eras = lettered_eras([1000, 1400, 900])
    lines = save("--river 280-80 --road 10 --road 140 --road 215 {eras} --directory").directory()
    expect lines[1..4] == ["2. North Gate (b)", "3. South-East Gate (a)", "4. South-West Gate (a)"]
  })
}

const two_houses: Text = "--river W-E --road S:Oxley --era a:5 --era b:10"
  + " --place 'market:Hob & Nob: <Ales>' --place 180@b:Smithy"

const one_lived_in: Text = "--river W-E --road S:Oxley --era a:5 --era b:10 --era c:5"

const iron_age: Text = "--river W-E --road S --era Age:400 --era 'Age: Iron:900'"

test "other colons in a place's name are fine, beside an era that has one" with scenarios {
  with_tool(() => {
    wanted = "--place 'market@Age:Hob: Nob' --place 'bridge:Toll@Age: Iron:House'"
    lines = save("{iron_age} {wanted}").directory()
    expect lines[..2] == ["1. Hob: Nob (Age)", "2. Toll@Age: Iron:House (Age)"]
  })
}

fn shops(count: Size) -> Text {
  List.filled_by(count, at => "--place 'market:Shop {at + 1}'").join(" ")
}

test "a dated place chooses first, though it's listed in its turn" with scenarios {
  with_tool(() => {
    saved = save(two_houses)
    expect saved.directory()[..3]
      == ["1. Hob & Nob: <Ales> (a)", "2. Smithy (b)", "3. Market Square (a)"]
    ends = saved.marked_points()
    expect distance(ends[1], ends[2]) < distance(ends[0], ends[2])
  })
}

test "a place that can't be had is refused by name, and nothing is printed or saved"
    with scenarios {
  set_time_limit(120s)
  (arguments, explanation) = each(
    ("{two_houses} --place anywhere:Mill", `"anywhere:Mill": no free house`),
    (
      "{one_lived_in} --place market:Smithy --place anywhere:Mill",
      `"anywhere:Mill": no free house`,
    ),
    ("{aldermouth} --place market@1350:Pesthouse", `"market@1350:Pesthouse": no free house`),
    ("{one_bank} --place E:Stables", `"E:Stables": no road`),
    ("{one_bank} --place 'market: '", `"market: ": it needs a name`),
    ("{one_bank} --place castle:Keep", `"castle:Keep": WHERE has to be`),
    ("{one_bank} --place market@1200:Inn", `"market@1200:Inn": ERA has to be`),
    ("{one_bank} --era 1100:400 --place market@1100:Inn", `"market@1100:Inn": ERA has to be`),
    (
      "{iron_age} --place 'market@Age: Iron:Inn'",
      `"market@Age: Iron:Inn": an era with a colon in its name can't date a place`,
    ),
    ("{one_bank} {shops(31)}", "--place: give at most 30"),
  )
  with_tool(() => expect_refusal(arguments, explanation))
}

const six_places: Text = "--place 'market:The Gilded Eel' --place 'SSW@1120:The Old Ferry Inn'"
  + " --place 'ssw:The Last Lantern' --place 'bridge@1230:Toll House'"
  + ` --place "church:The Sexton's" --place "anywhere@1230:Thieves' Den"`

// Returns the names of the bridges or the churches with their eras, but not their numbers.
fn named(lines: [Text], kind: Str) -> List<Text> {
  lines.filter(line => line.contains(" {kind} (")).map(line => "{line.cut(' ').1 else ""}")
}

test "Aldermouth has 18 entries, and its places are where they were asked for" with scenarios {
  set_time_limit(120s)
  with_tool(() => {
    saved = save("{aldermouth} {six_places}")
    lines = saved.directory()
    expect lines[..11] == [
      "1. The Gilded Eel (1120)",
      "2. The Old Ferry Inn (1120)",
      "3. The Last Lantern (1480)",
      "4. Toll House (1230)",
      "5. The Sexton's (1120)",
      "6. Thieves' Den (1230)",
      "7. Market Square (1120)",
      "8. Highcombe Gate (1480)",
      "9. Coast Gate (1480)",
      "10. Kingsferry Gate (1480)",
      "11. Ashby Gate (1480)",
    ]
    expect lines.size == 18
    expect named(lines[11..14], "Bridge").size == 3 and named(lines[14..], "Church").size == 4

    (plan, ends) = (saved.plan, saved.marked_points())
    innermost = plan.having("class", "old-wall")[0].lines()[0]
    expect innermost.any(stone => distance(stone, ends[1]) < 20.0)
    expect distance(ends[2], ends[9]) < 25.0

    // The way from the market to Toll House crosses both shores.
    (way, shores) = (geometry.Segment { from: ends[6], to: ends[3] }, plan.having("id", "water"))
    water = shores[0].lines()[0]
    expect List
        .filled_by(water.size, at => geometry.side(water, at))
        .count(shore => shore.crossing(way) is not none)
      == 2

    expect saved.svg.count(">Outgrew its wall, and crossed the river<") == 1
  })
}

test "in 1230 it has the same dated places, bridges and churches, and that era's gates"
    with scenarios {
  set_time_limit(120s)
  with_tool(() => {
    in_1480 = save("{aldermouth} {six_places}")
    in_1230 = save("{aldermouth.cut_text(" --era 1350").0} {six_places}")
    for at in [1, 3, 5] { expect in_1230.outlines()[at] == in_1480.outlines()[at] }

    (early, late) = (in_1230.directory(), in_1480.directory())
    expect early[7..11] == [
      "8. Highcombe Gate (1230)",
      "9. Coast Gate (1230)",
      "10. Kingsferry Gate (1230)",
      "11. Ashby Gate (1230)",
    ]
    expect named(early, "Bridge") == named(late, "Bridge")[..1]
    expect named(early, "Church") == named(late, "Church")[..3]
  })
}

const highgard: Text = "--name Highgard --river W-SE --road N:Alby --road E:Coast --road S:Mere"
  + " --road SW:Tor --era 1000:3000 --era 1100:9000 --era 1200:22000 --era 1300:40000"
  + " --era 1350:21000"

test "thirty places round a city's market can all be followed, and its walls' names read"
    with scenarios {
  set_time_limit(120s)
  with_tool(() => {
    saved = save("{highgard} {shops(30)}")
    lines = saved.directory()
    expect lines.size == 54 and lines[34] == "35. Tor Gate (1300)"
    expect ["Gate", "Bridge", "Church"].map(kind => named(lines, kind).size) == [4, 7, 12]
    expect Set.of(saved.outlines()).size == 30

    expect saved.plan.wall_names().size == 5
    ring_roads.expect_legible_names(saved.plan)
  })
}

const fenwick: Text = "--name Fenwick --river N-SW --road E:Ely --road NW:Wolds --road S:Cambray"
  + " --era 1150:900 --era 1280:4200"

fn count_of_era(roofs: [Element], era: Int) -> Int {
  roofs.count(roof => roof.get("href").starts_with("#roof-{era}-"))
}

fn market_well(plan: Plan) -> Point {
  geometry.Bounds.around(plan.having("class", "market")[0].lines()[0]).middle()
}

fn count_across_the_river(plan: Plan, roofs: [Element]) -> Int {
  [_, _, river_side, land_side] = plan.having("class", "wall") else panic("both banks are walled")
  far_bank = river_side.lines()[0] + land_side.lines()[0]
  roofs.count(roof => geometry.contains(far_bank, roof.door()))
}

fn count_derelict_places(plan: Plan, derelict: [Element]) -> Int {
  middles = derelict.map(roof => geometry.Bounds.around(roof.roof_corners()).middle())
  plan.having("class", "outline").count(outline => {
    corners = outline.lines()[0]
    middles.any(middle => geometry.contains(corners, middle))
  })
}

test "after the plague, 320 of Fenwick's houses are derelict" with scenarios {
  with_tool(() => {
    saved = save("{fenwick} --era 1349:2600")
    expect saved.report.contains("1349: 0 houses built, 840 standing")
    derelict = saved.derelict_roofs()
    expect derelict.size == 320 and count_of_era(derelict, 2) == 320
    expect count_across_the_river(saved.plan, derelict) == 112
    expect saved.svg.contains(">320 houses stood empty<")
    expect roofs.count_by_colour(saved.svg) == [180, 660]
  })
}

test "after a worse plague, Fenwick's places are lived in, well inside the gate" with scenarios {
  with_tool(() => {
    wanted = "--place 'market:The Woolpack' --place 'E:The Last Lantern' --place anywhere:Alchemist"
    saved = save("{fenwick} --era 1349:800 {wanted}")
    expect saved.entries[1] == "2. The Last Lantern (1150)"
    (plan, derelict) = (saved.plan, saved.derelict_roofs())
    expect count_of_era(derelict, 1) == 29 and count_of_era(derelict, 2) == 651
    expect count_across_the_river(plan, derelict) == 165
    expect count_across_the_river(plan, plan.roofs()) == 165
    expect saved.outlines().size == 3 and count_derelict_places(plan, derelict) == 0

    [front, back, ..] = plan.having("class", "outline")[1].lines()[0] else panic("it has a front")
    expect listing.lines_in(saved.svg)[4] == "5. Ely Gate (1280)"
    expect (distance(front.mix(back, 0.5), saved.marked_points()[4]) - 119.0).abs() < 1.0
  })
}

test "a dated place stays by its gate after the plague, though its house is derelict"
    with scenarios {
  with_tool(() => {
    before = save("{fenwick} --place E@1280:Inn")
    expect before.entries[0] == "1. Inn (1280)" and before.derelict_roofs().is_empty()

    after = save("{fenwick} --era 1349:800 --place E@1280:Inn")
    expect after.entries[0] == "1. Inn (1280)" and after.outlines() == before.outlines()
    derelict = after.derelict_roofs()
    expect derelict.size == 680 and count_derelict_places(after.plan, derelict) == 1
  })
}

test "when Fenwick has partly recovered, 240 houses are derelict" with scenarios {
  with_tool(() => {
    saved = save("{fenwick} --era 1349:800 --era 1450:3000")
    expect saved.report.contains("1450: 0 houses built, 840 standing")
    derelict = saved.derelict_roofs()
    expect derelict.size == 240 and count_of_era(derelict, 2) == 240
  })
}

test "when Fenwick has fully recovered, its map is as it was before the plague" with scenarios {
  with_tool(() => {
    inn = "--place 'E:The Last Lantern'"
    before = save("{fenwick} {inn}")
    after = save("{fenwick} --era 1349:800 --era 1450:4200 {inn}")
    expect after.entries[0] == "1. The Last Lantern (1280)"
    expect after.derelict_roofs().is_empty() and after.plan == before.plan
    ends = after.marked_points()
    expect distance(ends[0], ends[2]) < 25.0
  })
}

test "296 people need all 60 houses, and 295 leave the farthest from the well" with scenarios {
  with_tool(() => {
    before = save(one_bank).plan
    (full, fewer) = (save("{one_bank} --era 1200:296"), save("{one_bank} --era 1200:295"))
    totals = "1200: 0 houses built, 60 standing"
    expect full.report.contains(totals) and fewer.report.contains(totals)
    expect full.derelict_roofs().is_empty() and full.plan == before

    [derelict] = fewer.derelict_roofs() else panic("one is empty")
    well = market_well(before)
    expect before.roofs().max_by(roof => distance(roof.door(), well))?.door() == derelict.door()
  })
}

test "3,800 of Highgard's houses are derelict, and its inn isn't" with scenarios {
  set_time_limit(120s)
  with_tool(() => {
    saved = save("{highgard} --place 'N:The Last Lantern'")
    expect saved.entries[0] == "1. The Last Lantern (1200)"
    derelict = saved.derelict_roofs()
    expect derelict.size == 3800 and count_derelict_places(saved.plan, derelict) == 0
    expect roofs.count_by_colour(saved.svg) == [600, 1200, 2600, 3600]
    expect saved.plan.having("fill", gardens.weeds).size == 3800
  })
}

// Returns where each place's road leaves the map, going by the names, which have to be legible.
fn exits_to(plan: Plan, destinations: [Str]) -> List<Point> {
  expect destinations.all(place => plan.pixels(plan.name("to {place}")) >= 11.0)
  exits = destinations.map(place => road_names.exit_named(plan, "to {place}"))
  for at, exit in exits { expect not exits[..at].has(exit) }
  exits
}

test "the road that leaves the top of the map is named for Alby" with scenarios {
  with_tool(() => {
    plan = save(
      "--seed 11 --river W-E --road W:Northampton --road NW:Alby --road S:Canterbury"
        + " --road ESE:Winchester --era 1100:500"
    ).plan
    exits = exits_to(plan, ["Alby", "Northampton", "Canterbury", "Winchester"])
    expect exits[0].y < plan.view.low.y and exits[1].x < plan.view.low.x
  })
}

test "the outer of two roads across the river is named for Wolds" with scenarios {
  with_tool(() => {
    plan = save(
      "--river SSW-ESE --road WSW:Wolds --road SSE:Highcombe --road SE:Ely --road SW:York"
        + " --road ESE:Northampton --era 1100:500"
    ).plan
    exits = exits_to(plan, ["Wolds", "York", "Highcombe", "Ely", "Northampton"])
    expect exits[..2].all(exit => exit.x < plan.view.low.x) and exits[0].y < exits[1].y
  })
}

test "a long name for a city's narrow river can be read" with scenarios {
  set_time_limit(120s)
  limpopo = "The Great Grey-Green Limpopo"
  city = each(
    "--seed 294993 --river 272-92 --river-width 22 --road 201 --road 215"
      + " {lettered_eras([2690, 3324, 4358, 7595, 14122, 23518])}",
    "--seed 56 --river N-ESE --river-width 12 --road SE:York --road N:Ely --road W:Highcombe"
      + " --road SSW:Northampton --era 1100:1289 --era 1150:2013 --era 1200:3727 --era 1250:8636"
      + " --era 1300:17694",
  )
  with_tool(() => {
    plan = save("{city} --river-name '{limpopo}'").plan
    expect river_name.expect_whole_and_clear(plan, limpopo) >= 11.0
  })
}

test "a later era's place doesn't move an older one, though it's given first" with scenarios {
  with_tool(() => {
    early = save("{one_bank} --place anywhere@1100:Den")
    den = "M-4.1 104.4 2.1 103.5 3.5 112.8 -2.8 113.7Z"
    expect early.directory()[0] == "1. Den (1100)" and early.outlines() == [den]

    late = save("{one_bank} --era 1200:900 --place anywhere@1200:Mill --place anywhere@1100:Den")
    expect late.directory()[..2] == ["1. Mill (1200)", "2. Den (1100)"]
      and late.outlines()[1] == den
  })
}

test "a line break in a name is printed as a space" with scenarios {
  with_tool(() => {
    run = run_command(
      "--river W-E --road 'S:Long\nMelford' --era 'Old\nDays:300' --place 'market:The Gilded\r\nEel'"
    )
    expect run.exit_code == 0
    expect run.stderr == """
      Old Days: 60 houses built, 60 standing
      1. The Gilded Eel (Old Days)
      2. Market Square (Old Days)
      3. Long Melford Gate (Old Days)
      4. Glovers' Bridge (Old Days)
      5. St Alban's Church (Old Days)

      """
    expect listing.lines_in(run.stdout)[0] == "1. The Gilded Eel (Old Days)"
  })
}

table Letter      | text: Str {
  a               | "a"
  space           | " "
  line_feed       | "\n"
  carriage_return | "\r"
}

type Letters = List<Letter> where it.size <= 4
data AnyName { before: Letters, after: Letters }

fn AnyName.as_pasted(self) -> Text {
  (@before + [Letter.a] + @after).map(letter => letter.text).join("")
}

fn AnyName.with_spaces(self) -> Text {
  var text = @as_pasted().replace("\r", "\n")
  while text.contains("\n\n") { text = text.replace("\n\n", "\n") }
  text.replace("\n", " ")
}

fn report_with_names(era: Str, road: Str, place: Str) -> Text {
  run = run_command(
    "--river W-E --road 'S:{road}' --era '{era}:5' --era '{era}2:10' --place 'market@{era}:{place}'"
  )
  expect run.exit_code == 0
  run.stderr
}

test "each total and each entry takes one line, whatever the names" (
  era: AnyName,
  road: AnyName,
  place: AnyName,
) with scenarios {
  set_time_limit(120s)
  with_tool(() => {
    report = report_with_names(era.as_pasted(), road.as_pasted(), place.as_pasted())

    // It has two eras, and then the place, the market, a gate, a bridge and a church.
    expect report.count("\n") == 7 and not report.contains("\r")
    expect report == report_with_names(era.with_spaces(), road.with_spaces(), place.with_spaces())
  })
}
