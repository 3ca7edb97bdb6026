// Carries a borough's ways on from its gates into the country.
part of borough

// From the middle of one road to the middle of the next, once they've parted.
const parting_gap = 7.0

// Roads from different gates have no junction to fork at, so they keep this far apart from the
// start.
const gate_gap = 25.0

// In metres. A road's gate is at least this far from the line of the quay, and so is the road.
const river_clearance = 20.0

// A track runs for this many links, unless it comes this close to a road or another track.
const track_links = 11
const track_clearance = 15.0

// It also stops this far inside the map's edge, which leaves 20 metres beyond its rounded end.
const track_margin = 22.0

// `nodes` starts outside the gate, and its first few may be shared with other roads.
pub data CountryRoad { road: Size?, nodes: List<NodeId> }

// A way's course from the node where it starts, which is `lead` metres beyond the borough's rim. It
// takes `run_in` metres to turn toward the way's own angle.
data Route { way: Way, from: NodeId, share: F64, lead: F64, run_in: F64, points: List<Point> }

fn Borough.start_route(self, network: Network, way: Way, from: NodeId) -> Route {
  at = network.at(from)
  radius = @bank.radius_of(at)
  share = @bank.share_of(at)

  // A road that shared a gate may be far off its course, and has to return to it gently.
  on_course = @bank.place(radius, @bank.road_share(radius, way.angle))
  run_in = max(130.0, 2.5 * distance(at, on_course))
  Route { way, from, share, lead: radius - radius_at(@profile, share), run_in, points: [at] }
}

fn Route.end(self) -> Point { @points[@points.size - 1] }

// Returns where across the bank the route would be after `out` metres, if it were alone.
fn Route.wanted_share(self, bank: Bank, swing: Wave, out: F64) -> F64 {
  here = bank.radius_of(@end()) + link_length
  course = bank.road_share(here, @way.angle + 12.0 * swing.at(here + 50.0 * @way.angle) / here)
  mix(@share, course, ease(out / @run_in))
}

// Rises smoothly from 0 to 1, and then stays there.
fn ease(x: F64) -> F64 {
  if x >= 1.0 { 1.0 } else { x * x * (3.0 - 2.0 * x) }
}

// Moves the shares until each is at least its gap before the next, and all are `margin` from 0 and
// 1. If there's no room for that, the gaps are narrower. Shares that have room stay where they are.
fn spread(shares: [F64], gaps: [F64], margin: F64) -> List<F64> {
  require gaps.size == shares.size - 1

  room = 1.0 - 2.0 * margin
  squeeze = if gaps.sum() > room { room / gaps.sum() } else { 1.0 }
  offsets = List.filled_by(shares.size, at => squeeze * gaps[..at].sum())
  slack = max(room - gaps.sum(), 0.0)

  // With the gaps taken out, they only have to be put in order.
  packed = List.filled_by(shares.size, at => shares[at] - offsets[at])
  List.filled_by(shares.size, at => {
    highest_before = packed[..=at].max() else panic("it includes this one")
    lowest_after = packed[at..].min() else panic("it includes this one")
    mix(highest_before, lowest_after, 0.5).clamp(margin, margin + slack) + offsets[at]
  })
}

// Returns the radius of a line that's `out` metres or more beyond the rim. It follows the rim's
// bulges at first, and rounds into a circle further out.
fn Borough.contour(self, share: F64, out: F64) -> F64 {
  least = @profile.min() else panic("a profile has many radii")
  most = @profile.max() else panic("a profile has many radii")
  mix(radius_at(@profile, share), most, ease(out / (60.0 + 2.0 * (most - least)))) + out
}

// Returns how many metres apart these roads keep, when they're `out` metres from their gates. The
// gap opens until it has room for a road's name, whose size grows with the town's.
fn road_gap(roads: Size, radius: F64, out: F64) -> F64 {
  full = 16.0 + 0.05 * radius

  // A crowd of roads parts more slowly, so that the outer ones aren't swept along the wall. They
  // still have to part before the edge of the map, which is close if the town is small. The slowing
  // is a precaution: no town in the tests fails the survey without it.
  flare = min(0.35, 1.2 / F64(roads) + 40.0 / radius)
  full * (flare * out / full).tanh()
}

// Returns the radius of whichever route has got the least far.
fn Borough.hindmost(self, routes: [Route]) -> F64 {
  routes.map(route => @bank.radius_of(route.end())).min() else F64.infinity()
}

// Adds a link to each of the routes, which are in clockwise order. They advance abreast, with a gap
// between each two, so that none crosses another or runs back into the wall.
fn Borough.advance(self, edit routes: List<Route>, swing: Wave) {
  out = F64(routes[0].points.size) * link_length
  radius = @hindmost(routes) + link_length
  arc = radius * @bank.breadth(radius)

  gap = road_gap(routes.size, radius, out)
  gaps = List.filled_by(routes.size - 1, at => {
    (if routes[at].from == routes[at + 1].from { gap } else { max(gap, gate_gap) }) / arc
  })

  wanted = routes.map(route => route.wanted_share(@bank, swing, out))
  for at, share in spread(wanted, gaps, river_clearance / arc) {
    edit route = routes[at]
    route.points.push(@bank.place(@contour(share, out) + route.lead, share))
  }
}

// Returns a route for each way. A way leaves its gate at a right angle to the wall.
fn Borough.leave_gates(self, edit network: Network) -> List<Route> {
  var stubs = Map<NodeId, NodeId>(), routes = List<Route>()
  gates = @standing_wall(network)?.gates else []
  for way in @ways {
    head = network.at(way.head)
    if gates.min_by(gate => distance(gate.at, head)) is some(gate) and not stubs.has(way.head) {
      stubs[way.head] = network.extend(way.head, gate.at + gate.outward.scale(14.0), :road)
    }

    routes.push(@start_route(network, way, stubs.get(way.head) else way.head))
  }

  routes.sorted_by(route => (route.share, @bank.road_order(route.way.angle)))
}

// Returns the last position at which a road would be too close to the one beside it.
fn parting(course: [Point], beside: [Point]) -> Size {
  var last: Size = 0
  for step, at in course {
    for near in max(step - 2, 1)..min(step + 3, beside.size) {
      link = Segment { from: beside[near - 1], to: beside[near] }
      if link.distance_to(at) < parting_gap { last = step }
    }
  }

  last
}

fn is_near_a_road(network: Network, laid: [CountryRoad], at: Point) -> Bool {
  for road in laid {
    for step in 1..road.nodes.size {
      link = Segment { from: network.at(road.nodes[step - 1]), to: network.at(road.nodes[step]) }
      if link.distance_to(at) < track_clearance { return true }
    }
  }

  false
}

// Carries each way on from its head. Roads leave the frame, and tracks end among the fields inside
// it.
pub fn Borough.lay_country_roads(
  self,
  edit network: Network,
  frame: Bounds,
  edit rng: Rng,
) -> List<CountryRoad> {
  claim network.keeps(old network)

  swing = Wave(edit rng, 420.0)
  routes = @leave_gates(edit network)

  var roads = routes.filter(route => route.way.road is not none), laid = List<CountryRoad>()
  past_the_frame = @bank.radius_of(frame.middle()) + frame.size().length() / 2.0
  while @hindmost(roads) < past_the_frame { @advance(edit roads, swing) }
  for route in roads {
    // Roads from one gate are one road, until there's room for both.
    trunk: List<NodeId> = if laid.last() is some(beside) and beside.nodes[0] == route.from {
      copy beside.nodes[..=parting(route.points, network.points(beside.nodes))]
    } else {
      [route.from]
    }

    branch = network.lay(trunk[trunk.size - 1], route.points[trunk.size..], :road)
    nodes = trunk + branch[1..]
    laid.push(CountryRoad { road: route.way.road, nodes })
  }

  inside = frame.grown(-track_margin)
  for route in routes.filter(each => each.way.road is none) {
    var alone: List<Route> = [route]
    for _ in 0..track_links { @advance(edit alone, swing) }
    course = alone[0].points[1..]
    end = course.find_where(at => not inside.has(at) or is_near_a_road(network, laid, at))
      else course.size
    laid.push(CountryRoad { road: none, nodes: network.lay(route.from, course[..end], :track) })
  }

  laid
}
