// Tests the spec's rules on the picture alone, as a game host would see it. These tests don't look
// at the town, so they'd notice a mistake that the survey shared with the layout or the drawing.
import ../brief { Brief, Road }
import ../geometry { Point, Segment, contains, distance, gap_between }
import ../samples { AnyRiver, Syllables }
import ../town
import ./picture { plan_of }
import ./reading { Element, Plan, box_round }

// A straight piece of a drawn line.
data Stroke { line: Segment, half_width: F64, is_bridge: Bool }

fn pieces(line: [Point]) -> List<Segment> {
  List.filled_by(line.size - 1, at => Segment { from: line[at], to: line[at + 1] })
}

fn strokes(paths: [Element]) -> List<Stroke> {
  paths.flat_map(path => {
    half_width = path.number("stroke-width") / 2.0
    is_bridge = path.get("class") == "bridge"
    path.lines().flat_map(line => pieces(line)).map(line => Stroke { line, half_width, is_bridge })
  })
}

fn streets_of(plan: Plan) -> List<Stroke> {
  strokes(plan.having("stroke", "#f6eed8").filter(path => path.get("class") != "gate"))
}

fn expect_streets_to_reach_the_market(plan: Plan) {
  var neighbours = Map<Text, List<Text>>()
  for street in streets_of(plan) {
    (from, to) = ("{street.line.from}", "{street.line.to}")
    neighbours.get_or_insert(from, []).push(to)
    neighbours.get_or_insert(to, []).push(from)
  }

  var waiting: List<Text> = ["{plan.having("class", "market")[0].lines()[0][0]}"]
  while waiting.pop() is some(place) { waiting.append(neighbours.swap_remove(place) else continue) }
  expect neighbours.is_empty()
}

fn expect_bridges_and_gates(plan: Plan) {
  water = plan.having("id", "water")[0].lines()[0]
  shores = pieces(water).filter(shore => plan.view.grown(20.0).has(shore.from))
  walls = strokes(plan.having("class", "wall"))
  gates = strokes(plan.having("class", "gate"))
  expect not contains(water, plan.having("class", "market")[0].lines()[0][0])
  for street in streets_of(plan) {
    if not plan.view.grown(20.0).has(street.line.from) { continue }

    // A line through a corner of the shore can miss the pieces on both sides of it, by rounding.
    wet = shores.count(
      shore => shore.crossing(street.line) is not none or street.line.distance_to(shore.from) < 1e-9
    )
    expect if street.is_bridge { wet >= 2 } else { wet == 0 }
    for wall in walls {
      at = wall.line.crossing(street.line) else continue
      expect gates.any(gate => gate.line.distance_to(at) < 1.2)
    }
  }
}

fn expect_houses_to_front_streets(plan: Plan) {
  paved = streets_of(plan)
  walls = plan.having("class", "wall")
  enclosures = walls.chunks(2).map(sides => sides.flat_map(side => side.lines()[0]))
  lines = paved + strokes(walls + plan.having("class", "old-wall"))
  water = plan.having("id", "water")[0].lines()[0]
  for roof in plan.roofs() {
    corners = roof.roof_corners()
    door = corners[0].mix(corners[1], 0.5)
    expect paved.any(street => street.line.distance_to(door) <= street.half_width + 1.0)
    expect enclosures.any(enclosure => contains(enclosure, door)) and not contains(water, door)
    for near in lines {
      if distance(near.line.from, door) > 40.0 { continue }
      expect not contains(corners, near.line.from)
      expect corners.all(corner => near.line.distance_to(corner) > near.half_width)
    }
  }
}

fn expect_rules_to_hold(request: Brief) {
  plan = plan_of(town.grow(request))
  expect_streets_to_reach_the_market(plan)
  expect_bridges_and_gates(plan)
  expect_houses_to_front_streets(plan)
  expect plan.count_exits() == request.roads.size
  plan.expect_tracks_to_end_inside()
}

test "any picture keeps the rules" (asked: samples.AnyRequest) {
  set_time_limit(120s)
  expect_rules_to_hold(asked.brief())
}

test "a bridge that runs exactly through a corner of each shore keeps the rules" {
  hamlet = samples.request([1], [2])
  expect_rules_to_hold(samples.on_river(hamlet, AnyRiver { source: 2, bend: 14, width: 5 }, 2))
}

test "a picture with ring roads and several bridges keeps the rules" {
  set_time_limit(120s)
  expect_rules_to_hold(samples.request([1500, 5000, 9000]))
}

// Each name has to be on the map once, and clear of its edge, of the town and of the other names.
fn expect_names_to_be_clear(request: Brief) {
  plan = plan_of(town.grow(request))
  var names = request.roads.map(road => "to {road.destination}")
  written = names.map(name => plan.name(name)) + plan.river_name()
  expect plan.river_name().map(row => row.text).join(" ") == request.river_name
  if not request.river_name.is_empty() { names.push(request.river_name) }
  boxes = written.map(set => {
    // Shrinking names to nothing would clear them too. The map is 1,400 pixels wide.
    if names.size <= 9 and names.all(each => each.size <= 13) {
      expect set.number("font-size") * 1400.0 / plan.view.size().x >= 6.0
    }

    box_round(set)
  })

  walls = plan.having("class", "wall")
  enclosures = walls.chunks(2).map(sides => sides.flat_map(side => side.lines()[0]))
  stones = strokes(walls)
  for at, box in boxes {
    expect box.all(corner => plan.view.has(corner))
    expect boxes[..at].all(other => gap_between(box, other) > 0.0)
    expect stones.all(wall => gap_between(box, [wall.line.from, wall.line.to]) > wall.half_width)
    expect enclosures.all(enclosure => not contains(enclosure, box[0]))
  }
}

test "each road's name can be read, where the roads crowd against the river" {
  expect_names_to_be_clear(samples.crowded_by_the_river())
}

test "each road's name can be read, where two roads fork near the edge of the map" {
  roads: List<Road> = [
    Road { bearing: 181, destination: "Highcombe" },
    Road { bearing: 42, destination: "Ashby" },
    Road { bearing: 195, destination: "Kingsferry" },
    Road { bearing: 255, destination: "Wold" },
  ]
  village = Brief { ..samples.request([64]), roads }
  expect_names_to_be_clear(
    samples.on_river(village, AnyRiver { source: 111, bend: 90, width: 36 }, 338)
  )
}

test "a stream's name isn't written over the town" {
  base = Brief {
    ..samples.request([1558, 7213]),
    roads: samples.roads([326]),
    river_name: "River Alder",
  }

  expect_names_to_be_clear(
    samples.on_river(base, AnyRiver { source: 287, bend: -90, width: 5 }, 28)
  )
}

test "any map's names are clear" (asked: samples.AnyRequest, syllables: Syllables) {
  set_time_limit(120s)
  request = asked.brief()
  place = samples.place_name(syllables)
  roads = request.roads.map(road => Road { ..road, destination: "{place} {road.bearing}" })
  expect_names_to_be_clear(Brief { ..request, roads, river_name: "River {place}" })
}

// The key has to list just what's on the map, with no hole between its lines.
fn expect_true_key(request: Brief) {
  svg = picture.drawn(town.grow(request))
  plan = Plan(svg)
  features = [
    ("Standing wall and tower", plan.having("class", "wall")),
    ("Old wall, now a ring road", plan.having("class", "old-wall")),
    ("Church", plan.having("href", "#church")),
    ("Market square", plan.having("class", "market")),
    ("Empty house", reading.derelict_roofs(svg)),
  ]
  lines = reading.key_lines(svg)
  expect lines.map(line => line.text)
    == features.filter(((_, marks)) => not marks.is_empty()).map(((name, _)) => "{name}")
  for at in 1..lines.size {
    expect 36.0 <= lines[at].number("y") - lines[at - 1].number("y") <= 44.0
  }
}

test "any key lists what's on its map, and nothing else" (asked: samples.AnyRequest) {
  set_time_limit(120s)
  expect_true_key(asked.brief())
}

test "the key has an old wall that's on only one bank, whichever that is" {
  set_time_limit(120s)
  (request, old_walls) =
    each((samples.request([300, 3000]), [1, 0]), (samples.request([1000, 1400, 1800]), [0, 1]))
  expect town.grow(request).boroughs.map(home => home.old_walls().size) == old_walls[..]
  expect_true_key(request)
}

test "the key has an empty house only if the last era does, with an old wall or without" {
  set_time_limit(120s)
  (first, last) = (each(300, 3000), each(295, 3000))
  expect_true_key(samples.request([first, 100, 3000, last]))
}
