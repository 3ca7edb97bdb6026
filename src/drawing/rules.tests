// Tests the spec's rules on the picture alone, as a game host would see it. These tests don't look
// at the town, so they'd notice a mistake that the survey shared with the layout or the drawing.
import ../brief { Brief }
import ../geometry { Point, Segment, contains, distance }
import ../samples { AnyRiver }
import ../town
import ./picture { plan_of }
import ./reading { Element, Plan }

// A straight piece of a drawn line.
data Stroke { line: Segment, half_width: F64, is_bridge: Bool }

fn pieces(line: [Point]) -> List<Segment> {
  List.filled_by(line.size - 1, at => Segment { from: line[at], to: line[at + 1] })
}

fn strokes(paths: [Element]) -> List<Stroke> {
  paths.flat_map(path => {
    half_width = path.number("stroke-width") / 2.0
    is_bridge = path.get("class") == "bridge"
    path.lines().flat_map(line => pieces(line)).map(line => Stroke { line, half_width, is_bridge })
  })
}

fn streets_of(plan: Plan) -> List<Stroke> {
  strokes(plan.having("stroke", "#f6eed8").filter(path => path.get("class") != "gate"))
}

fn expect_streets_to_reach_the_market(plan: Plan) {
  var neighbours = Map<Text, List<Text>>()
  for street in streets_of(plan) {
    (from, to) = ("{street.line.from}", "{street.line.to}")
    neighbours.get_or_insert(from, []).push(to)
    neighbours.get_or_insert(to, []).push(from)
  }

  var waiting: List<Text> = ["{plan.having("class", "market")[0].lines()[0][0]}"]
  while waiting.pop() is some(place) { waiting.append(neighbours.swap_remove(place) else continue) }
  expect neighbours.is_empty()
}

fn expect_bridges_and_gates(plan: Plan) {
  water = plan.having("id", "water")[0].lines()[0]
  shores = pieces(water).filter(shore => plan.view.grown(20.0).has(shore.from))
  walls = strokes(plan.having("class", "wall"))
  gates = strokes(plan.having("class", "gate"))
  expect not contains(water, plan.having("class", "market")[0].lines()[0][0])
  for street in streets_of(plan) {
    if not plan.view.grown(20.0).has(street.line.from) { continue }

    // A line through a corner of the shore can miss the pieces on both sides of it, by rounding.
    wet = shores.count(
      shore => shore.crossing(street.line) is not none or street.line.distance_to(shore.from) < 1e-9
    )
    expect if street.is_bridge { wet >= 2 } else { wet == 0 }
    for wall in walls {
      at = wall.line.crossing(street.line) else continue
      expect gates.any(gate => gate.line.distance_to(at) < 1.2)
    }
  }
}

fn expect_houses_to_front_streets(plan: Plan) {
  paved = streets_of(plan)
  (walls, enclosures) = (plan.having("class", "wall"), plan.enclosures())
  lines = paved + strokes(walls + plan.having("class", "old-wall"))
  water = plan.having("id", "water")[0].lines()[0]
  for roof in plan.roofs() {
    corners = roof.roof_corners()
    door = corners[0].mix(corners[1], 0.5)
    expect paved.any(street => street.line.distance_to(door) <= street.half_width + 1.0)
    expect enclosures.any(enclosure => contains(enclosure, door)) and not contains(water, door)
    for near in lines {
      if distance(near.line.from, door) > 40.0 { continue }
      expect not contains(corners, near.line.from)
      expect corners.all(corner => near.line.distance_to(corner) > near.half_width)
    }
  }
}

// A track's round end and its dark edge reach 1.7 metres beyond its course.
pub fn expect_tracks_to_end_inside(plan: Plan) {
  inside = plan.view.grown(-(20.0 + 1.7))
  for track in plan.tracks() { expect track.all(at => inside.has(at)) }
}

fn expect_rules_to_hold(request: Brief) {
  plan = plan_of(town.grow(request))
  expect_streets_to_reach_the_market(plan)
  expect_bridges_and_gates(plan)
  expect_houses_to_front_streets(plan)
  expect plan.count_exits() == request.roads.size
  expect_tracks_to_end_inside(plan)
}

test "any picture keeps the rules" (asked: samples.AnyRequest) {
  set_time_limit(120s)
  expect_rules_to_hold(asked.brief())
}

test "a bridge that runs exactly through a corner of each shore keeps the rules" {
  hamlet = samples.request([1], [2])
  expect_rules_to_hold(samples.on_river(hamlet, AnyRiver { source: 2, bend: 14, width: 5 }, 2))
}

test "a picture with ring roads and several bridges keeps the rules" {
  set_time_limit(120s)
  expect_rules_to_hold(samples.request([1500, 5000, 9000]))
}
