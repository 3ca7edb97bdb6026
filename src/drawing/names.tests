// These tests read the names from the picture, and ask the town only where each road runs.
import ../brief { Bearing, Brief, Road }
import ../geometry { direction }
import ../samples { AnyRequest, AnyRiver }
import ../survey
import ./picture
import ./reading { Plan, box_round, distance_to, gap_to, half_a_road, middle_of }

fn plan_of(grown: Town) -> Plan { Plan(picture.draw(survey.inspect(grown))) }

fn Plan.wall_lines(self) -> List<List<Point>> {
  @having("class", "wall").flat_map(wall => wall.lines())
}

// Returns the outline of each name but this one.
fn Plan.names_besides(self, text: Str) -> List<List<Point>> {
  others = @marks.filter(mark => mark.name == "text" and mark.text != text)
  others.map(name => box_round(name)).map(box => box + [box[0]])
}

// Whether the line has a straight stretch on which a name of this size, moved sideways by one of
// the offsets, would have plenty of room.
fn Plan.has_open_stretch(
  self,
  line: [Point],
  text: Str,
  size: F64,
  offsets: [F64],
  obstacles: [List<Point>],
) -> Bool {
  length = width_of(text, size) + size
  for first, from in line {
    count = line[first..].find_where(at => distance(from, at) >= length) else break
    chord = geometry.Segment { from, to: line[first + count] }
    if line[first..first + count].any(at => chord.distance_to(at) > 0.2 * size) { continue }
    across = direction(chord.from, chord.to).perpendicular()
    for offset in offsets {
      (low, high) = (across.scale(offset - 0.8 * size), across.scale(offset + 0.8 * size))
      box = [chord.from + low, chord.to + low, chord.to + high, chord.from + high]
      if box.all(corner => @view.has(corner))
          and obstacles.all(obstacle => gap_to(box, obstacle) > 6.0) {
        return true
      }
    }
  }

  false
}

// A stretch that two roads share counts as the other's too.
fn expect_each_name_by_its_own_road(request: Brief) {
  grown = town.grow(request)
  plan = plan_of(grown)
  obstacles = plan.wall_lines() + plan.having("id", "water")[0].lines()
  full_size = plan.view.size().x / 66.0
  for laid in grown.country_roads {
    destination = request.roads[laid.road else continue].destination
    if destination.is_empty() { continue }
    name = plan.name("to {destination}")
    (box, own) = (box_round(name), grown.network.points(laid.nodes))
    others = grown.country_roads
      .filter(other => other != laid)
      .map(other => grown.network.points(other.nodes))
    for other in others {
      expect gap_to(box, other) > half_a_road
      expect distance_to(middle_of(box), own) < distance_to(middle_of(box), other)
    }

    if name.number("font-size") > 0.9 * full_size { continue }
    beside = 3.5 + 0.6 * full_size
    in_the_way = obstacles + others + plan.names_besides(name.text)
    expect not plan.has_open_stretch(own, name.text, full_size, [-beside, 0.0, beside], in_the_way)
  }
}

type Syllables = Int where 0 <= it <= 6

// A road in every few has no name.
fn named_roads(bearings: [Bearing], syllables: Syllables) -> List<Road> {
  samples.roads(bearings).map(road => {
    place = "Ash{"ham".repeat(syllables)} {road.bearing}"
    Road { ..road, destination: if road.bearing % 7 == 3 { "" } else { place } }
  })
}

test "any road's name is by its own road and off the others, and is small only for want of room" (
  asked: AnyRequest,
  syllables: Syllables,
) {
  set_time_limit(120s)
  expect_each_name_by_its_own_road(Brief {
    ..asked.brief(),
    roads: named_roads(asked.bearings, syllables),
  })
}

test "that holds for a road every ten degrees, in a hamlet, a village and a town" {
  set_time_limit(120s)
  (people, bend) = (each(5, 500, 15_000), each(0, 90))
  roads = named_roads(List.filled_by(36, at => 10 * at), 1)
  expect_each_name_by_its_own_road(
    samples.on_river(
      Brief { ..samples.request([people]), roads },
      AnyRiver { source: 275, bend, width: 36 },
      1,
    )
  )
}
