// These tests read the finished picture, since a sound town could still be drawn wrongly.
import ../brief { Household, Population }
import ../geometry { Point, distance }
import ../places
import ../samples
import ../streets
import ../town { market_bank }
import ./reading { Plan }

// The other drawing tests share these two.
pub fn drawn(grown: Town) -> Text { draw(survey.inspect(grown)) }
pub fn plan_of(grown: Town) -> Plan { Plan(drawn(grown)) }

// Returns the text between each `before` and the next `after`.
fn pieces(svg: Str, before: Str, after: Str) -> List<Text> {
  svg.split_text(before).list()[1..].map(rest => "{rest.cut_text(after).0}")
}

type Villagers = Population where it <= 400
type History = List<Villagers> where 1 <= it.size <= 5

test "each era's printed total is the number of its roofs" (
  history: History,
  household: Household,
) {
  set_time_limit(120s)
  svg = drawn(town.grow(brief.Brief {
    ..samples.request(history.map(people => people)),
    household,
  }))

  // Houses are added one at a time, for as long as anyone has no roof.
  var standing = 0
  for era, people in history {
    var built = 0
    while (standing + built) * household < people { built += 1 }
    standing += built
    [totals] = pieces(svg, "id=\"totals-{era + 1}\"", "</text>") else panic("an era has one total")
    expect totals.contains(">{built} house") and totals.ends_with(" built, {standing} standing")
    expect svg.count("<use href=\"#roof-{era + 1}-") == built
  }

  expect svg.count("<use href=\"#roof-") == standing
}

// Places are rounded to a tenth of a metre.
fn is_same_line(seen: [Point], real: [Point]) -> Bool {
  seen.size == real.size and every at in 0..seen.size { distance(seen[at], real[at]) < 0.1 }
}

fn expect_roofs(plan: Plan, grown: Town) {
  var seen = plan.roofs()[..]
  for era, built in grown.houses {
    for at, house in built {
      expect seen[at].get("href").starts_with("#roof-{era + 1}-")
      corners = seen[at].roof_corners()
      expect corners.all(corner => plan.view.has(corner))
      for real in house.roof.corners() {
        expect corners.any(corner => distance(real, corner) < 0.02)
      }
    }

    seen = seen[built.size..]
  }

  expect seen.is_empty()
}

fn expect_streets(plan: Plan, grown: Town) {
  for kind in streets.Kind.all {
    links = grown.network.links.filter(link => link.kind == kind)
    paths = plan.having("class", kind.name)
    expect paths.all(path => path.number("stroke-width") == kind.width)
    var next = 0
    for line in paths.flat_map(path => path.lines()) {
      for at in 1..line.size {
        expect is_same_line(line[at - 1..=at], grown.network.points([
          links[next].from,
          links[next].to,
        ]))
        next += 1
      }
    }

    expect next == links.size
  }

  [market] = plan.having("class", "market") else panic("a town has one market")
  expect is_same_line(market.lines()[0], grown.network.points(grown.boroughs[market_bank].square))
}

fn expect_river(plan: Plan, grown: Town) {
  [shallows] = plan.having("fill", "#b4cfcb") else panic("there's one river")
  expect shallows.lines().size == 1 and is_same_line(shallows.lines()[0], grown.river.outline())

  // The deep water is two metres in from each shore. The wells have its colour too.
  [deeps] = plan.having("fill", "#9cbfc2").filter(mark => mark.name == "path")
    else panic("there's one river")
  expect deeps.lines().size == 1 and is_same_line(deeps.lines()[0], grown.river.outline(-2.0))

  // It doesn't end on the map, and it isn't painted over a bridge.
  for way in [-1, 1] {
    expect not plan.view.has(grown.river.station(way * grown.river.reach).middle)
  }

  bridge =
    plan.marks.find_where(mark => mark.get("class") == "bridge") else panic("there's a bridge")
  expect plan.marks[..bridge].has(shallows) and plan.marks[..bridge].has(deeps)
}

// This goes by colour, so that it sees all that looks like a wall.
fn expect_standing_walls(plan: Plan, grown: Town) {
  walls = grown.standing_walls()
  dark = plan.having("stroke", masonry.dark_stone)
  courses = dark.filter(mark => mark.get("fill") == "none").flat_map(mark => mark.lines())
  battlements = plan.having("stroke", masonry.stone).flat_map(mark => mark.lines())
  expect courses.size == 2 * walls.size and battlements.size == walls.size
  for at, wall in walls {
    // The side to the land and the side to the river join, and leave no gap.
    (river_side, land_side) = (courses[2 * at], courses[2 * at + 1])
    expect is_same_line(land_side + river_side[1..], wall.line + [wall.line[0]])
    expect river_side.first() == land_side.last() and battlements[at] == land_side
    expect wall.line.all(corner => plan.view.has(corner))
  }

  towers = dark.filter(mark => mark.name == "circle").map(mark => mark.centre())
  expect is_same_line(towers, walls.flat_map(wall => wall.towers))

  gates = walls.flat_map(wall => wall.gates)
  passages = plan.having("class", "gate").flat_map(mark => mark.lines())
  gatehouses = dark.filter(mark => mark.name == "path" and mark.get("fill") == masonry.stone)
  expect passages.size == gates.size and gatehouses.size == gates.size
  for at, gate in gates {
    expect is_same_line(passages[at], [-2.5, 2.5].map(out => gate.at + gate.outward.scale(out)))

    // A tower stands on each hand, and leaves the passage open.
    along = gate.outward.perpendicular()
    [left, right] = gatehouses[at].lines() else panic("a gatehouse has two towers")
    expect left.all(corner => (corner - gate.at).dot(along) < -2.9)
    expect right.all(corner => (corner - gate.at).dot(along) > 2.9)
    expect (left + right).all(corner => distance(corner, gate.at) < 10.0)
  }
}

// All that's left of an old wall lies on the paving of its own ring road, where no house can be.
fn expect_ring_roads(plan: Plan, grown: Town) {
  var rings = List<List<Point>>(), names = List<Text>()
  for home in grown.boroughs {
    for wall in home.walls.first_items(max(home.walls.size - 1, 0)) {
      rings.push(grown.network.points(wall.ring))
      names.push("Wall of {grown.request.eras[wall.era].label}")
    }
  }

  remains = plan.having("stroke", ring_roads.footings)
  footings = remains.filter(mark => mark.name == "path").flat_map(mark => mark.lines())
  captions = plan.marks.filter(mark => mark.text.starts_with("Wall of "))
  expect footings.size == rings.size and captions.map(mark => mark.text) == names
  for index, ring in rings {
    expect footings[index].size == ring.size - 2
    for at, stone in footings[index] { expect distance(stone, ring[at + 1]) < 5.0 }
    expect ring.any(node => distance(node, captions[index].place()) < 8.0)
  }

  for stump in remains.filter(mark => mark.name == "circle") {
    expect rings.any(ring => ring.any(node => distance(node, stump.centre()) < 5.0))
  }
}

fn expect_true_picture(request: brief.Brief) {
  grown = town.grow(request)
  plan = plan_of(grown)
  expect_roofs(plan, grown)
  expect_streets(plan, grown)
  expect_river(plan, grown)
  expect_standing_walls(plan, grown)
  expect_ring_roads(plan, grown)
}

test "everything is drawn where the town has it, and nowhere else" (asked: samples.AnyRequest) {
  set_time_limit(120s)
  expect_true_picture(asked.brief())
}

test "a town with old walls on both banks has everything drawn in its place" {
  expect_true_picture(samples.request([300, 1200]))
  request = samples.request([1500, 5000, 9000])
  expect town.grow(request).boroughs.map(home => home.walls.size) == [3, 2]
  expect_true_picture(request)
}

test "each era's roofs have the colours beside its total, and no other era's do" {
  svg = drawn(town.grow(samples.request([100, 200, 150, 300, 400, 500, 600, 700, 800])))
  all = reading.elements(svg)
  var used = List<Text>()
  for era in [1, 2, 4, 5, 6, 7, 8, 9] {
    total = all.find_where(each => each.get("id") == "totals-{era}") else panic("it has a total")
    swatch = all[..total].find_last_where(each => each.name == "g") else panic("it has a swatch")
    colours = all[swatch + 1..swatch + 3].map(each => "{each.get("fill")}")
    expect colours.all(colour => not used.has(colour))
    used.extend(colours)
    for roof in all.filter(each => each.get("href").starts_with("#roof-{era}-")) {
      shape = all.find_where(each => "#{each.get("id")}" == roof.get("href"))
        else panic("a roof is defined")
      expect all[shape + 1].get("d") == "M-3 0H3V10H-3Z"
      expect all[shape + 1..shape + 3].map(each => "{each.get("fill")}") == colours
    }
  }
}

test "a name can't break the picture" {
  request = brief.Brief { ..samples.request([50]), name: "<b>Tom & \u{1}Co" }
  svg = drawn(town.grow(request))
  expect svg.contains("&lt;b&gt;Tom &amp; ")
    and not svg.contains("<b>")
    and not svg.contains("\u{1}")
}

test "the same request draws the same picture, and another seed draws another" {
  request = samples.request([200, 900])
  expect drawn(town.grow(request)) == drawn(town.grow(request))
  expect drawn(town.grow(request)) != drawn(town.grow(brief.Brief { ..request, seed: 2 }))
}

test "places and the directory add an outline to each place's roof, and change nothing else" (
  asked: samples.AnyRequest,
  wishes: samples.AnyPlaces,
) {
  set_time_limit(120s)
  grown = town.grow(asked.brief())
  wanted = places.read(samples.written(wishes, grown.request), grown.request)
  housed = places.house(grown, wanted) catch places.Refusal { mistake: :no_free_house, .. } { [] }
  (plain, marked) = (drawn(grown), draw(survey.inspect(grown), directory.entries(grown, housed)))
  (before, after) = (Plan(plain), Plan(marked))
  expect after.view == before.view and after.pixels_per_metre == before.pixels_per_metre
  expect after.marks.filter(mark => mark.get("class") != "outline") == before.marks
  expect roofs.count_by_colour(marked) == roofs.count_by_colour(plain)

  outlines = after.having("class", "outline")
  expect outlines.size == housed.size
  for at, outline in outlines {
    expect is_same_line(outline.lines()[0], housed[at].address.roof(grown).corners())
    expect outline.get("fill") == "none" and outline.number("stroke-width") >= 1.0
  }

  // No roof is painted over an outline.
  first = after.marks.find_where(mark => mark.get("class") == "outline") else return
  expect not after.marks[first..].any(mark => mark.get("href").starts_with("#roof-"))
}

// Returns how many houses the chronicle says stood empty in the last era.
fn said_to_be_empty(svg: Str) -> Int {
  all = reading.elements(svg)
  totals =
    all.find_last_where(each => each.get("id").starts_with("totals-")) else panic("there's an era")
  event = all[totals - 1].text
  if not event.ends_with(" stood empty") { return 0 }
  event.cut(' ').0.replace(",", "").to_int() else panic("it starts with a number")
}

test "the map has as many derelict houses as the chronicle says, and they're the empty ones" (
  asked: samples.AnyRequest,
) {
  set_time_limit(120s)
  grown = town.grow(asked.brief())
  svg = drawn(grown)
  derelict = reading.derelict_roofs(svg)
  overgrown = Plan(svg).having("fill", gardens.weeds)
  expect derelict.size == said_to_be_empty(svg) and derelict.size == grown.empty.size
  expect overgrown.size == derelict.size
  for at, address in grown.empty.keys().sorted_by(each => (each.era, each.house)) {
    plot = grown.houses[address.era][address.house]
    expect distance(derelict[at].door(), plot.roof.door) < 0.01
    expect is_same_line(overgrown[at].lines()[0], plot.land)
  }

  // They're still counted with their eras, by colour.
  expect roofs.count_by_colour(svg)
    == grown.houses.map(built => built.size).filter(count => count > 0)
}

test "a fall in the population changes only the empty houses' roofs and gardens" {
  (full, emptied) = (
    drawn(town.grow(samples.request([300, 900]))),
    drawn(town.grow(samples.request([300, 900, 200]))),
  )
  (before, after) = (Plan(full).marks, Plan(emptied).marks)
  expect before.size == after.size and not full.contains("empty") and not full.contains("holes")
  expect List.filled_by(before.size, at => before[at] != after[at]).count(differs => differs)
    == 2 * 140
}
