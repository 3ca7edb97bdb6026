// A wall stands along the outer edge of a ring street. When it's pulled down, the street remains.
import ./geometry { Point, direction }
import ./streets { Network, NodeId }

// From the middle of the street to the middle of the wall.
const wall_offset = 4.5

// `road` is a position among the request's roads.
pub data RoadGate { road: Size, node: NodeId }

// `ring` runs clockwise from one quay to the other. The towers and gates are some of its nodes.
pub data Wall {
  era: Size,
  ring: List<NodeId>,
  towers: List<NodeId>,
  gates: List<NodeId>,
  road_gates: List<RoadGate> = [],
}

// `node` is on the street just inside the gate.
pub data Gate { era: Size, node: NodeId, at: Point, outward: Point }

// Where a wall's stones are. `line` is closed: its first `land_points` points face the land, and
// the rest face the river.
pub data Rampart { line: List<Point>, land_points: Size, towers: List<Point>, gates: List<Gate> }

// `quay` has the nodes between the ring's last and its first. A bridge starts at each of
// `landings`.
pub fn Wall.rampart(self, network: Network, quay: [NodeId], landings: [NodeId]) -> Rampart {
  circuit = @ring + quay
  street = network.points(circuit)
  var rampart = Rampart { line: [], land_points: @ring.size, towers: [], gates: [] }
  for at, node in circuit {
    before = direction(street[at], street[(at + street.size - 1) % street.size]).perpendicular()
    after = direction(street[(at + 1) % street.size], street[at]).perpendicular()
    outward = direction(-before, after)
    stones = street[at] + outward.scale(wall_offset / outward.dot(after))
    rampart.line.push(stones)
    if @towers.has(node) { rampart.towers.push(stones) }
    if @gates.has(node) or landings.has(node) {
      rampart.gates.push(Gate { era: @era, node, at: stones, outward })
    }
  }

  rampart
}

pub fn Rampart.land_side(self) -> [Point] { @line[..@land_points] }

pub fn Rampart.river_side(self) -> List<Point> { @line[@land_points - 1..] + [@line[0]] }
