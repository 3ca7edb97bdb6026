// Inspects a finished town. It takes nothing on trust from the way that the town was built, and no
// town can be drawn until it has passed.
import ./borough { Borough }
import ./geometry { Bounds, Point, Segment, contains, distance, gap_between, side }
import ./plots { Plot }
import ./streets { Kind, LinkId, Network, NodeId }
import ./town { Town, market_bank }
import ./walls { Rampart }

pub check Surveyed { pub town: read Town }

pub table Fault      | message: Str {
  no_market          | "the streets don't lead to a market square"
  wet_street         | "a street crosses water without a bridge"
  breached_wall      | "a street crosses a wall where there's no gate"
  tangled_streets    | "two streets cross or overlap where there's no junction"
  lost_ring          | "a wall has no ring road, or an old one isn't inside the next"
  stray_street       | "a street that isn't one of the roads runs to the edge of the map"
  no_frontage        | "a house doesn't front a street"
  outside_walls      | "a house stands outside the walls"
  house_in_the_way   | "a house stands on a street, a square, a wall or the river"
  overlapping_houses | "two houses overlap"
}

// Finds the things that may be near a shape, by the squares of land that their bounds touch.
type Index { cells: Map<(Int, Int), List<Size>> = Map() }

fn cells_under(shape: [Point], margin: F64) -> List<(Int, Int)> {
  bounds = Bounds.around(shape).grown(margin)
  var cells = List<(Int, Int)>()
  for x in cell_of(bounds.low.x)..=cell_of(bounds.high.x) {
    for y in cell_of(bounds.low.y)..=cell_of(bounds.high.y) { cells.push((x, y)) }
  }

  cells
}

fn cell_of(position: F64) -> Int {
  (position / 16.0).floor().to_int() else panic("a place is finite")
}

fn Index.add(edit self, id: Size, shape: [Point], margin: F64) {
  for cell in cells_under(shape, margin) { @cells.get_or_insert(cell, []).push(id) }
}

fn Index.near(self, shape: [Point], margin: F64) -> List<Size> {
  var ids = List<Size>()
  for cell in cells_under(shape, margin) {
    if @cells.get(cell) is some(found) { ids.extend(found) }
  }

  ids
}

type Feature = shore | wall | street(LinkId)

// A straight piece of something long.
data Strip { feature: Feature, line: Segment, half_width: F64 }

type Site {
  town: read Town,
  water: List<Point>,
  walls: List<Rampart>,
  squares: List<List<Point>>,
  strips: List<Strip> = [],
  index: Index = Index {},
}

fn Site.add(edit self, strip: Strip) {
  @index.add(@strips.size, [strip.line.from, strip.line.to], strip.half_width)
  @strips.push(strip)
}

fn Site.new(town: Town) -> Site {
  water = town.river.outline()
  walls = town.standing_walls()
  squares = town.boroughs.map(home => town.network.points(home.square))
  var site = Site { town, water, walls, squares }
  for corner in 0..water.size {
    site.add(Strip { feature: :shore, line: side(water, corner), half_width: 0.0 })
  }

  for wall in walls {
    for corner in 0..wall.line.size {
      site.add(Strip { feature: :wall, line: side(wall.line, corner), half_width: 1.0 })
    }
  }

  for id, link in town.network.links {
    site.add(Strip {
      feature: :street(id),
      line: town.network.segment(id),
      half_width: link.kind.width / 2.0,
    })
  }

  site
}

// Returns the distance between two segments.
fn apart(a: Segment, b: Segment) -> F64 {
  if a.crossing(b) is not none { return 0.0 }
  min(
    min(a.distance_to(b.from), a.distance_to(b.to)),
    min(b.distance_to(a.from), b.distance_to(a.to)),
  )
}

// Returns whether a street of this kind runs through these nodes, in order.
fn is_street(network: Network, nodes: [NodeId], kind: Kind) -> Bool {
  for step in 1..nodes.size {
    link = streets.Link { from: nodes[step - 1], to: nodes[step], kind }
    if not network.nodes[link.from].links.any(id => network.links[id] == link) { return false }
  }

  true
}

// Streets that meet at a sharp angle share their paving for a while. They have to part within about
// four links of their junction, and so be at most this many links from each other.
const longest_merge = 8

fn is_short_walk(network: Network, from: LinkId, to: LinkId) -> Bool {
  var reached = Set.of([from])
  for _ in 0..longest_merge {
    for id in reached.keys() {
      link = network.links[id]
      reached.extend(network.nodes[link.from].links)
      reached.extend(network.nodes[link.to].links)
    }

    if reached.has(to) { return true }
  }

  false
}

// Returns whether two links cross, or lie on top of each other away from a junction.
fn are_tangled(network: Network, a: LinkId, b: LinkId) -> Bool {
  (first, second) = (network.links[a], network.links[b])
  if [first.from, first.to].any(end => end == second.from or end == second.to) { return false }
  gap = apart(network.segment(a), network.segment(b))
  gap == 0.0
    or (gap < (first.kind.width + second.kind.width) / 2.0 and not is_short_walk(network, a, b))
}

// Every street leads to one node. That has to be on the street that runs round the market square.
fn has_market(town: Town) -> Bool {
  square = town.boroughs[market_bank].square
  square.size >= 3
    and square.has(streets.market)
    and is_street(town.network, square + [square[0]], :square)
}

// Each wall has a ring road from one quay to the other, and the next wall lies outside it. Streets
// don't cross, so it's enough that one point of that road is inside.
fn has_rings(network: Network, home: Borough) -> Bool {
  for at, wall in home.walls {
    [first, _, .., last] = wall.ring else return false
    if not home.quays[0].has(first) or not home.quays[1].has(last) { return false }
    if not is_street(network, wall.ring, :ring) { return false }
    if at == 0 { continue }
    inner = home.walls[at - 1].ring
    if wall.ring.any(node => inner.has(node)) { return false }
    if not contains(home.rampart(network, wall).line, network.at(inner[1])) { return false }
  }

  true
}

// Every street leads to the market. So if the market and the ends of the bridges are dry, a street
// can only get wet by touching a shore.
fn Site.street_fault(self, id: LinkId) -> Fault? {
  link = @town.network.links[id]
  line = @town.network.segment(id)
  if link.kind == :bridge or link.from == streets.market {
    if contains(@water, line.from) or contains(@water, line.to) { return :wet_street }
  }

  half_width = link.kind.width / 2.0
  for found in @index.near([line.from, line.to], half_width) {
    strip = @strips[found]
    match strip.feature {
      :shore => if link.kind != :bridge and apart(line, strip.line) < half_width {
        return :wet_street
      }
      :wall => if line.crossing(strip.line) is some(at) and not @is_gate(at) {
        return :breached_wall
      }
      :street(other) => if other < id and are_tangled(@town.network, id, other) {
        return :tangled_streets
      }
    }
  }

  none
}

fn Site.is_gate(self, at: Point) -> Bool {
  @walls.any(wall => wall.gates.any(gate => distance(gate.at, at) < 1.0))
}

// The door has to open within a metre of the street's edge, and the house has to face it squarely.
fn Site.has_frontage(self, house: Plot) -> Bool {
  kerb = @town.network.segment(house.street).nearest(house.roof.door)
  half_width = @town.network.links[house.street].kind.width / 2.0
  setback = distance(kerb, house.roof.door)
  setback <= half_width + 1.0 and (house.roof.door - kerb).dot(house.roof.inward) > 0.99 * setback
}

fn Site.house_fault(self, house: Plot) -> Fault? {
  if not @has_frontage(house) { return :no_frontage }
  middle = house.roof.middle()
  if not @walls.any(wall => contains(wall.line, middle)) { return :outside_walls }
  if @squares.any(square => contains(square, middle)) { return :house_in_the_way }

  // Its street is dry, so the house is too if no shore comes near it.
  corners = house.roof.corners()
  for found in @index.near(corners, 0.0) {
    strip = @strips[found]
    if contains(corners, strip.line.from) { return :house_in_the_way }
    for corner in 0..4 {
      if apart(side(corners, corner), strip.line) <= strip.half_width { return :house_in_the_way }
    }
  }

  none
}

// Returns whether a street that isn't one of the roads that were asked for comes within 20 metres
// of the map's edge, or goes beyond it.
fn has_stray_street(town: Town) -> Bool {
  inside = town.frame().grown(-20.0)
  on_roads =
    Set.of(town.country_roads.filter(laid => laid.road is not none).flat_map(laid => laid.nodes))
  any id, node in town.network.nodes { not inside.has(node.at) and not on_roads.has(id) }
}

// Fails with the first fault that it finds.
pub fn inspect(town: Town) -> Surveyed {
  if not has_market(town) { fail Fault.no_market }
  if town.boroughs.any(home => not has_rings(town.network, home)) { fail Fault.lost_ring }

  site = Site(town)
  for id in 0..town.network.links.size {
    if site.street_fault(id) is some(fault) { fail fault }
  }

  houses = town.houses.flat_map(era => era)
  var earlier = Index {}
  for id, house in houses {
    if site.house_fault(house) is some(fault) { fail fault }
    corners = house.roof.corners()
    if earlier.near(corners, 0.0)
        .any(other => gap_between(corners, houses[other].roof.corners()) <= 0.0) {
      fail Fault.overlapping_houses
    }

    earlier.add(id, corners, 0.0)
  }

  if has_stray_street(town) { fail Fault.stray_street }

  Surveyed { town }
}
