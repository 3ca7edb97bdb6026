// These tests read the names from the picture, and ask the town only where the roads run.
import ../brief { Bearing, Brief, Road }
import ../samples { AnyRequest, AnyRiver, Syllables }
import ./names
import ./picture { plan_of }
import ./reading { Plan, box_round, distance_to, gap_to, middle_of }

// From the middle of a road to the outside of its dark edge.
const half_a_road = 3.4

// Returns where the road that's nearest to a name leaves the map. The name has to be off the rest.
pub fn exit_named(plan: Plan, text: Str) -> Point {
  box = box_round(plan.name(text))
  roads = plan.having("class", "road").flat_map(path => path.lines())
  nearest = roads.min_by(road => distance_to(middle_of(box), road)) else panic("there's a road")
  expect roads.all(road => road == nearest or gap_to(box, road) > half_a_road)
  nearest.first_where(at => not plan.view.has(at)) else panic("a road leaves the map")
}

// A stretch that two roads share counts as the other's too.
fn expect_each_name_by_its_own_road(request: Brief) {
  grown = town.grow(request)
  plan = plan_of(grown)
  obstacles = plan.wall_lines() + plan.having("id", "water")[0].lines()
  full_size = plan.view.size().x / 66.0
  for laid in grown.country_roads {
    destination = request.roads[laid.road else continue].destination
    if destination.is_empty() { continue }
    name = plan.name("to {destination}")
    (box, own) = (box_round(name), grown.network.points(laid.nodes))
    others = grown.country_roads
      .filter(other => other != laid)
      .map(other => grown.network.points(other.nodes))
    for other in others {
      expect gap_to(box, other) > half_a_road
      expect distance_to(middle_of(box), own) < distance_to(middle_of(box), other)
    }

    if name.number("font-size") > 0.9 * full_size { continue }
    in_the_way = obstacles + others + plan.names_besides([name])
    expect not names.has_open_stretch(
      plan,
      own,
      [name.text],
      full_size,
      [-1.0, 0.0, 1.0],
      in_the_way,
    )
  }
}

// A road in every few has no name.
fn named_roads(bearings: [Bearing], syllables: Syllables) -> List<Road> {
  samples.roads(bearings).map(road => {
    place = "{samples.place_name(syllables)} {road.bearing}"
    Road { ..road, destination: if road.bearing % 7 == 3 { "" } else { place } }
  })
}

test "any road's name is by its own road and off the others, and is small only for want of room" (
  asked: AnyRequest,
  syllables: Syllables,
) {
  set_time_limit(120s)
  expect_each_name_by_its_own_road(Brief {
    ..asked.brief(),
    roads: named_roads(asked.bearings, syllables),
  })
}

test "with a road every ten degrees, each name is by its own road in a hamlet, village or town" {
  set_time_limit(120s)
  (people, bend) = (each(5, 500, 15_000), each(0, 90))
  roads = named_roads(List.filled_by(36, at => 10 * at), 1)
  expect_each_name_by_its_own_road(
    samples.on_river(
      Brief { ..samples.request([people]), roads },
      AnyRiver { source: 275, bend, width: 36 },
      1,
    )
  )
}
