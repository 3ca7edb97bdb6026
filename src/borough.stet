// The part of the town that's on one bank.
part growth, country_roads

import math { pi, tau }
import random { Rng }
import ./bank { Bank, typical_radius }
import ./blocks { Block, Clearance, Cut }
import ./churches { Church }
import ./dice { Wave, between }
import ./geometry { Bounds, Point, Segment, angle_of, direction, distance, heading, mix }
import ./streets { Kind, Network, NodeId, link_length, waypoints }
import ./walls { Gate, Rampart, RoadGate, Wall }

// How far the street from the first bridge runs inland.
const approach_length = 32.0

// A way out of town, which has been built as far as `head`. One with no road only serves the
// fields.
pub data Way { angle: F64, head: NodeId, road: Size? }

const profile_steps = 48

pub data Borough {
  bank: Bank,
  approach: List<NodeId>,     // from the foot of the first bridge to where the ways part
  quays: List<List<NodeId>>,  // for each hand, a node for each station from the bridge
  landings: List<NodeId>,     // where on the quays a bridge starts
  ways: List<Way> = [],
  churches: List<Church> = [],
  square: List<NodeId> = [],   // empty until the bank is settled
  walls: List<Wall> = [],      // oldest first, and only the last is standing
  rim: List<NodeId> = [],      // the streets that the next belt of blocks will lie outside
  outlets: List<NodeId> = [],  // where on the rim a new high street may start
  profile: List<F64>,          // the rim's radius, at even steps from one quay to the other
}

pub fn Borough.new(bank: Bank, approach: [NodeId]) -> Borough {
  profile = List.filled(profile_steps + 1, 2.0 * approach_length)
  Borough {
    bank,
    approach,
    quays: [[approach[0]], [approach[0]]],
    landings: [approach[0]],
    profile,
  }
}

pub fn fork_of(bank: Bank) -> Point { bank.origin() + bank.inland.scale(approach_length) }

pub fn Borough.fork(self) -> NodeId { @approach[@approach.size - 1] }

pub fn Borough.well(self, network: Network) -> Point {
  Bounds.around(network.points(@square)).middle()
}

// Returns the stones of one of the borough's walls, as they stood in its day.
pub fn Borough.rampart(self, network: Network, wall: Wall) -> Rampart {
  first = @quays[0].find(wall.ring[0]) else panic("a ring starts on a quay")
  last = @quays[1].find(wall.ring[wall.ring.size - 1]) else panic("a ring ends on a quay")
  wall.rampart(network, @quays[1][1..last].reversed() + @quays[0][..first], @landings)
}

pub fn Borough.gate_at(self, network: Network, wall: Wall, node: NodeId) -> Gate {
  gates = @rampart(network, wall).gates
  gates.first_where(gate => gate.node == node) else panic("the wall has a gate there")
}

pub fn Borough.old_walls(self) -> [Wall] { @walls[..max(@walls.size - 1, 0)] }

// Returns the wall that was standing at the end of an era.
pub fn Borough.wall_in_era(self, era: Size) -> read Wall? {
  @walls.last_where(wall => wall.era <= era)
}

pub fn Borough.standing_wall(self, network: Network) -> Rampart? {
  @rampart(network, try @walls.last())
}
