// These tests read the names from the picture, and ask the town only where the roads and the river
// run.
import ../brief { Bearing, Brief, Road }
import ../geometry { Point, direction, distance }
import ../samples { AnyRequest, AnyRiver, Syllables }
import ./lettering { width_of }
import ./picture { plan_of }
import ./reading { Element, Plan, box_round, distance_to, gap_to, half_a_road, middle_of }

fn Plan.wall_lines(self) -> List<List<Point>> {
  @having("class", "wall").flat_map(wall => wall.lines())
}

// Returns the outline of each name but these.
fn Plan.names_besides(self, names: [Element]) -> List<List<Point>> {
  others = @marks.filter(mark => mark.name == "text" and not names.has(mark))
  others.map(name => box_round(name)).map(box => box + [box[0]])
}

// Whether the line has a stretch where these rows of text would have plenty of room. Each of
// `sides` is -1 for its left, 1 for its right or 0 for the line itself.
fn Plan.has_open_stretch(
  self,
  line: [Point],
  rows: [Text],
  size: F64,
  sides: [F64],
  obstacles: [List<Point>],
) -> Bool {
  length = size + (rows.map(row => width_of(row, size)).max() else panic("it has a row"))
  half_height = 0.6 * size * F64(rows.size)
  for first, from in line {
    if not @view.has(from) { continue }
    count = line[first..].find_where(at => distance(from, at) >= length) else break
    chord = geometry.Segment { from, to: line[first + count] }
    bend = line[first..first + count].map(at => chord.distance_to(at)).max() else 0.0
    if bend > 2.0 * size { continue }
    (across, reach) =
      (direction(chord.from, chord.to).perpendicular(), half_height + 0.2 * size + bend)
    for offset in sides.map(side => side * (3.5 + half_height)) {
      (low, high) = (across.scale(offset - reach), across.scale(offset + reach))
      box = [chord.from + low, chord.to + low, chord.to + high, chord.from + high]
      if box.all(corner => @view.has(corner))
          and obstacles.all(obstacle => gap_to(box, obstacle) > 6.0) {
        return true
      }
    }
  }

  false
}

// A stretch that two roads share counts as the other's too.
fn expect_each_name_by_its_own_road(request: Brief) {
  grown = town.grow(request)
  plan = plan_of(grown)
  obstacles = plan.wall_lines() + plan.having("id", "water")[0].lines()
  full_size = plan.view.size().x / 66.0
  for laid in grown.country_roads {
    destination = request.roads[laid.road else continue].destination
    if destination.is_empty() { continue }
    name = plan.name("to {destination}")
    (box, own) = (box_round(name), grown.network.points(laid.nodes))
    others = grown.country_roads
      .filter(other => other != laid)
      .map(other => grown.network.points(other.nodes))
    for other in others {
      expect gap_to(box, other) > half_a_road
      expect distance_to(middle_of(box), own) < distance_to(middle_of(box), other)
    }

    if name.number("font-size") > 0.9 * full_size { continue }
    in_the_way = obstacles + others + plan.names_besides([name])
    expect not plan.has_open_stretch(own, [name.text], full_size, [-1.0, 0.0, 1.0], in_the_way)
  }
}

// A road in every few has no name.
fn named_roads(bearings: [Bearing], syllables: Syllables) -> List<Road> {
  samples.roads(bearings).map(road => {
    place = "{samples.place_name(syllables)} {road.bearing}"
    Road { ..road, destination: if road.bearing % 7 == 3 { "" } else { place } }
  })
}

test "any road's name is by its own road and off the others, and is small only for want of room" (
  asked: AnyRequest,
  syllables: Syllables,
) {
  set_time_limit(120s)
  expect_each_name_by_its_own_road(Brief {
    ..asked.brief(),
    roads: named_roads(asked.bearings, syllables),
  })
}

test "that holds for a road every ten degrees, in a hamlet, a village and a town" {
  set_time_limit(120s)
  (people, bend) = (each(5, 500, 15_000), each(0, 90))
  roads = named_roads(List.filled_by(36, at => 10 * at), 1)
  expect_each_name_by_its_own_road(
    samples.on_river(
      Brief { ..samples.request([people]), roads },
      AnyRiver { source: 275, bend, width: 36 },
      1,
    )
  )
}

// A small name can have had no open stretch, in one line or with a break at any of its spaces.
fn expect_a_legible_river_name(request: Brief) {
  grown = town.grow(request)
  plan = plan_of(grown)
  if plan.expect_clear_river_name(request.river_name) >= 11.0 { return }

  words = request.river_name.words().list()
  var ways_to_set: List<List<Text>> = [[request.river_name]]
  for at in 1..words.size {
    ways_to_set.push([words[..at].join(" "), words[at..].join(" ")])
  }

  // Bridges have their own dark colour. The quays keep a name from being tried inside the walls.
  built = plan.having("stroke", "#4a4036").filter(mark => mark.name == "path")
    + plan.having("class", "quay")
  obstacles =
    plan.wall_lines() + built.flat_map(mark => mark.lines()) + plan.names_besides(plan.river_name())
  size = 11.0 / plan.pixels_per_metre

  // The outline runs down the left shore and back up the right, so the land is on its left.
  for rows in ways_to_set {
    expect not plan.has_open_stretch(grown.river.middle_line(), rows, size, [0.0], obstacles)
    expect not plan.has_open_stretch(grown.river.outline(), rows, size, [-1.0], obstacles)
  }
}

// A small town's river has room for a hundred letters or more, so it takes a long name to crowd it.
type Words = Int where 1 <= it <= 40

fn name_of(words: Words) -> Text {
  List.filled_by(words, at => ["Great", "Grey-Green", "Limpopo"][at % 3]).join(" ")
}

test "any river's name is clear, and is under 11 pixels only for want of room" (
  asked: AnyRequest,
  words: Words,
) {
  set_time_limit(120s)
  expect_a_legible_river_name(Brief { ..asked.brief(), river_name: name_of(words) })
}

test "that holds in a city, where a name of a few words is crowded" {
  set_time_limit(120s)
  (width, river_name) =
    (each(5, 36), each("The Old Black Water of Leith", "Llanfairpwllgwyngyllgogerych"))
  city = Brief {
    ..samples.request([4000, 20_000]),
    roads: samples.roads([10, 85, 215, 270]),
    river_name,
  }

  expect_a_legible_river_name(samples.on_river(city, AnyRiver { source: 275, bend: 0, width }, 1))
}

test "that holds where a wide river narrows at the bridge" {
  hamlet = Brief { ..samples.request([35]), roads: samples.roads([0]), river_name: name_of(25) }
  expect_a_legible_river_name(
    samples.on_river(hamlet, AnyRiver { source: 10, bend: 3, width: 200 }, 29)
  )
}

test "a long name doesn't cut across a bend of the river" {
  village = Brief { ..samples.request([2655]), roads: samples.roads([0]), river_name: name_of(25) }
  expect_a_legible_river_name(
    samples.on_river(village, AnyRiver { source: 0, bend: 86, width: 30 }, 100)
  )
}

test "a river's name that has no room stays small, and is still whole and clear" {
  river_name = "Limpopo".repeat(40)
  plan = plan_of(town.grow(Brief { ..samples.request([3000]), river_name }))
  expect 1.0 < plan.expect_clear_river_name(river_name) < 11.0
}
