// These tests read all the names from the picture. The tests of each kind of name share the
// helpers.
import ../brief { Brief, Road }
import ../geometry { Point, contains, direction, distance, gap_between }
import ../samples { AnyRiver, Syllables }
import ./lettering { width_of }
import ./picture { plan_of }
import ./reading { Element, Plan, box_round, gap_to }

// The name is on the map, and clear of every name there but itself.
pub fn expect_to_be_clear(plan: Plan, name: Element) {
  (box, all) = (box_round(name), plan.name_boxes())
  expect box.all(corner => plan.view.has(corner))
  expect all.count(other => gap_between(box, other) > 0.0) == all.size - 1
}

// Whether the line has a stretch where these rows of text would have plenty of room. Each of
// `sides` is -1 for its left, 1 for its right or 0 for the line itself.
pub fn has_open_stretch(
  plan: Plan,
  line: [Point],
  rows: [Text],
  size: F64,
  sides: [F64],
  obstacles: [List<Point>],
) -> Bool {
  length = size + (rows.map(row => width_of(row, size)).max() else panic("it has a row"))
  half_height = 0.6 * size * F64(rows.size)
  for first, from in line {
    if not plan.view.has(from) { continue }
    count = line[first..].find_where(at => distance(from, at) >= length) else break
    chord = geometry.Segment { from, to: line[first + count] }
    bend = line[first..first + count].map(at => chord.distance_to(at)).max() else 0.0
    if bend > 2.0 * size { continue }
    (across, reach) =
      (direction(chord.from, chord.to).perpendicular(), half_height + 0.2 * size + bend)
    for offset in sides.map(side => side * (3.5 + half_height)) {
      (low, high) = (across.scale(offset - reach), across.scale(offset + reach))
      box = [chord.from + low, chord.to + low, chord.to + high, chord.from + high]
      if box.all(corner => plan.view.has(corner))
          and obstacles.all(obstacle => gap_to(box, obstacle) > 6.0) {
        return true
      }
    }
  }

  false
}

// Each name has to be on the map once, and clear of its edge, of the town and of the other names.
fn expect_names_to_be_clear(request: Brief) {
  plan = plan_of(town.grow(request))
  var names = request.roads.map(road => "to {road.destination}")
  written = names.map(name => plan.name(name)) + plan.river_name()
  expect plan.river_name().map(row => row.text).join(" ") == request.river_name
  if not request.river_name.is_empty() { names.push(request.river_name) }
  for set in written {
    // Shrinking names to nothing would clear them too. The map is 1,400 pixels wide.
    if names.size <= 9 and names.all(each => each.size <= 13) {
      expect set.number("font-size") * 1400.0 / plan.view.size().x >= 6.0
    }

    expect_to_be_clear(plan, set)
    box = box_round(set)
    expect plan.enclosures().all(enclosure => not contains(enclosure, box[0]))
    for wall in plan.having("class", "wall") {
      (line, half_width) = (wall.lines()[0], wall.number("stroke-width") / 2.0)
      expect every end in 1..line.size { gap_between(box, line[end - 1..=end]) > half_width }
    }
  }
}

test "each road's name can be read, where the roads crowd against the river" {
  expect_names_to_be_clear(samples.crowded_by_the_river())
}

test "each road's name can be read, where two roads fork near the edge of the map" {
  roads: List<Road> = [
    Road { bearing: 181, destination: "Highcombe" },
    Road { bearing: 42, destination: "Ashby" },
    Road { bearing: 195, destination: "Kingsferry" },
    Road { bearing: 255, destination: "Wold" },
  ]
  village = Brief { ..samples.request([64]), roads }
  expect_names_to_be_clear(
    samples.on_river(village, AnyRiver { source: 111, bend: 90, width: 36 }, 338)
  )
}

test "a stream's name isn't written over the town" {
  base = Brief {
    ..samples.request([1558, 7213]),
    roads: samples.roads([326]),
    river_name: "River Alder",
  }

  expect_names_to_be_clear(
    samples.on_river(base, AnyRiver { source: 287, bend: -90, width: 5 }, 28)
  )
}

test "any map's names are clear" (asked: samples.AnyRequest, syllables: Syllables) {
  set_time_limit(120s)
  request = asked.brief()
  place = samples.place_name(syllables)
  roads = request.roads.map(road => Road { ..road, destination: "{place} {road.bearing}" })
  expect_names_to_be_clear(Brief { ..request, roads, river_name: "River {place}" })
}
