// These tests read the name from the picture, and ask the town only where the river runs.
import ../brief { Brief }
import ../geometry { distance }
import ../samples { AnyRequest, AnyRiver }
import ./names
import ./picture { plan_of }
import ./reading { Plan, box_round, distance_to, gap_to, middle_of }

// The whole name is on the map, by the river, and clear of other names, roofs, walls and bridges.
// Returns its size in pixels.
pub fn expect_whole_and_clear(plan: Plan, text: Str) -> F64 {
  lines = plan.river_name()
  expect 1 <= lines.size <= 2 and lines.map(line => line.text).join(" ") == text
  expect lines.map(line => line.number("y")).is_sorted()

  water = plan.having("id", "water")[0].lines()[0]
  stones = plan.having("stroke", "#3d342c") + plan.having("stroke", "#4a4036")
  for line in lines {
    (box, size) = (box_round(line), line.number("font-size"))
    names.expect_to_be_clear(plan, line)
    expect size == lines[0].number("font-size")
    expect geometry.contains(water, middle_of(box))
      or distance_to(middle_of(box), water) < 10.0 + 2.0 * size + 0.1 * distance(box[0], box[1])
    expect plan.roofs().all(roof => not geometry.contains(box, roof.door()))
    for stone in stones {
      edge = stone.number("stroke-width") / 2.0
      if stone.name == "circle" {
        expect distance_to(stone.centre(), box + [box[0]]) > stone.number("r") + edge
      } else if stone.name == "path" {
        expect stone.lines().all(course => gap_to(box, course) > edge)
      }
    }
  }

  plan.pixels(lines[0])
}

// A small name can have had no open stretch, in one line or with a break at any of its spaces.
fn expect_a_legible_river_name(request: Brief) {
  grown = town.grow(request)
  plan = plan_of(grown)
  if expect_whole_and_clear(plan, request.river_name) >= 11.0 { return }

  words = request.river_name.words().list()
  var ways_to_set: List<List<Text>> = [[request.river_name]]
  for at in 1..words.size {
    ways_to_set.push([words[..at].join(" "), words[at..].join(" ")])
  }

  // Bridges have their own dark colour. The quays keep a name from being tried inside the walls.
  built = plan.having("stroke", "#4a4036").filter(mark => mark.name == "path")
    + plan.having("class", "quay")
  obstacles =
    plan.wall_lines() + built.flat_map(mark => mark.lines()) + plan.names_besides(plan.river_name())
  size = 11.0 / plan.pixels_per_metre

  // The outline runs down the left shore and back up the right, so the land is on its left.
  for rows in ways_to_set {
    expect not names.has_open_stretch(plan, grown.river.middle_line(), rows, size, [0.0], obstacles)
    expect not names.has_open_stretch(plan, grown.river.outline(), rows, size, [-1.0], obstacles)
  }
}

// A small town's river has room for a hundred letters or more, so it takes a long name to crowd it.
type Words = Int where 1 <= it <= 40

fn name_of(words: Words) -> Text {
  List.filled_by(words, at => ["Great", "Grey-Green", "Limpopo"][at % 3]).join(" ")
}

test "any river's name is clear, and is under 11 pixels only for want of room" (
  asked: AnyRequest,
  words: Words,
) {
  set_time_limit(120s)
  expect_a_legible_river_name(Brief { ..asked.brief(), river_name: name_of(words) })
}

test "a city's river has its name clear and legible where there's room, though it's crowded" {
  set_time_limit(120s)
  (width, river_name) =
    (each(5, 36), each("The Old Black Water of Leith", "Llanfairpwllgwyngyllgogerych"))
  city = Brief {
    ..samples.request([4000, 20_000]),
    roads: samples.roads([10, 85, 215, 270]),
    river_name,
  }

  expect_a_legible_river_name(samples.on_river(city, AnyRiver { source: 275, bend: 0, width }, 1))
}

test "a wide river that narrows at the bridge has its name clear, and small only for want of room" {
  hamlet = Brief { ..samples.request([35]), roads: samples.roads([0]), river_name: name_of(25) }
  expect_a_legible_river_name(
    samples.on_river(hamlet, AnyRiver { source: 10, bend: 3, width: 200 }, 29)
  )
}

test "a long name doesn't cut across a bend of the river" {
  village = Brief { ..samples.request([2655]), roads: samples.roads([0]), river_name: name_of(25) }
  expect_a_legible_river_name(
    samples.on_river(village, AnyRiver { source: 0, bend: 86, width: 30 }, 100)
  )
}

test "a river's name that has no room stays small, and is still whole and clear" {
  river_name = "Limpopo".repeat(40)
  plan = plan_of(town.grow(Brief { ..samples.request([3000]), river_name }))
  expect 1.0 < expect_whole_and_clear(plan, river_name) < 11.0
}
