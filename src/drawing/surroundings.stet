// Knows what's on the map outside the walls, and so where a name has room.
import ../borough { CountryRoad }
import ../geometry { Bounds, Point, contains, gap_between, side }
import ../streets { Kind }
import ../town { Town, far_bank }
import ./lettering { Label }

// From the middle of a wall to the outside of its towers.
const wall_clearance = 5.0

// From the middle of a bridge to the outside of its piers and gatehouses.
const bridge_clearance = 9.5

// From the middle of a road to the outside of its dark edge.
const road_clearance = Kind.road.width / 2.0 + 0.4

const links_in_a_run = 16

// A long line, which is kept in short runs so that those that are far off can be passed over.
type Course { runs: List<Run> }
data Run { points: List<Point>, bounds: Bounds }

fn Course.new(line: [Point]) -> Course {
  var runs = List<Run>()
  for first in 0..line.size - 1 by links_in_a_run {
    points = line[first..].first_items(links_in_a_run + 1)
    runs.push(Run { points, bounds: Bounds.around(points) })
  }

  Course { runs }
}

fn Course.is_clear_of(self, box: [Point], clearance: F64) -> Bool {
  reach = Bounds.around(box).grown(clearance)
  @runs.all(run => {
    not run.bounds.meets(reach)
      or every at in 1..run.points.size { gap_between(box, run.points[at - 1..=at]) > clearance }
  })
}

fn Course.is_within(self, reach: F64, target: Point) -> Bool {
  @runs.any(run => {
    run.bounds.grown(reach).has(target)
      and any at in 0..run.points.size - 1 { side(run.points, at).distance_to(target) <= reach }
  })
}

fn Course.distance_to(self, target: Point) -> F64 {
  var least = F64.infinity()
  for run in @runs {
    for at in 0..run.points.size - 1 {
      least = min(least, side(run.points, at).distance_to(target))
    }
  }

  least
}

// Returns the whole of a road, from its gate, or from the bridge if its bank has no wall.
pub fn line_of(town: Town, laid: CountryRoad) -> List<Point> {
  (network, far) = (town.network, town.boroughs[far_bank])
  if laid.nodes[0] == far.fork() { return network.points(far.approach + laid.nodes[1..]) }
  [network.segment(network.nodes[laid.nodes[0]].toward_market).from] + network.points(laid.nodes)
}

// `roads` has the town's country roads in their order, and so includes the tracks.
pub type Surroundings {
  frame: Bounds,
  enclosures: List<List<Point>>,
  walls: List<Course>,
  bridges: List<Course>,
  roads: List<Course>,
  shores: Course,
  names: List<List<Point>> = [],
}

pub fn Surroundings.new(town: Town) -> Surroundings {
  enclosures = town.standing_walls().map(wall => wall.line)
  Surroundings {
    frame: town.frame(),
    walls: enclosures.map(line => Course(line + [line[0]])),
    enclosures,
    bridges: town.bridges.map(bridge => Course(town.network.points([bridge.near, bridge.far]))),
    roads: town.country_roads.map(laid => Course(line_of(town, laid))),
    shores: Course(town.river.outline()),
  }
}

pub fn Surroundings.add(edit self, label: Label) { @names.push(label.box()) }

// A name that has to move is tried at places this far apart, which is 3.5 pixels on a map of the
// usual size.
pub fn Surroundings.step(self) -> F64 { @frame.size().x / 400.0 }

// The label is on the map, and clear of the town and of the names that have been added.
pub fn Surroundings.has_room(self, label: Label) -> Bool {
  box = label.box()
  box.all(corner => @frame.has(corner))
    and @walls.all(wall => wall.is_clear_of(box, wall_clearance))
    and @bridges.all(bridge => bridge.is_clear_of(box, bridge_clearance))
    and @names.all(other => gap_between(box, other) > 0.0)
    and @enclosures.all(enclosure => not contains(enclosure, box[0]))
}

pub fn Surroundings.is_off_the_shores(self, label: Label) -> Bool {
  @shores.is_clear_of(label.box(), 0.0)
}

pub fn Surroundings.is_off_the_roads(self, label: Label) -> Bool {
  box = label.box()
  @roads.all(road => road.is_clear_of(box, road_clearance))
}

// The label is off every other road, and nearest to this one, with a little to spare for rounding
// and for the viewer's font. So its middle is never by a stretch that two roads share.
pub fn Surroundings.belongs_to(self, label: Label, road: Size) -> Bool {
  box = label.box()
  clearance = road_clearance + 0.05 * label.size()
  for other, course in @roads {
    if other != road and not course.is_clear_of(box, clearance) { return false }
  }

  middle = box[0].mix(box[2], 0.5)
  reach = @roads[road].distance_to(middle) + 0.3 + 0.2 * label.size()
  every other in 0..@roads.size { other == road or not @roads[other].is_within(reach, middle) }
}
