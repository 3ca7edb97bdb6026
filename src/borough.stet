// The part of the town that's on one bank.
part growth

import math { pi, tau }
import random { Rng }
import ./bank { Bank }
import ./blocks { Block, Clearance, Cut }
import ./churches { Church }
import ./dice { Wave, between }
import ./geometry { Point, angle_of, distance, heading, mix }
import ./streets { Kind, Network, NodeId, link_length, waypoints }
import ./walls { Rampart, Wall }

// How far the street from the first bridge runs inland.
const approach_length = 32.0

// A way out of town, which has been built as far as `head`. One with no road only serves the
// fields.
pub data Way { angle: F64, head: NodeId, road: Size? }

const profile_steps = 48

pub data Borough {
  bank: Bank,
  approach: List<NodeId>,     // from the foot of the first bridge to where the ways part
  quays: List<List<NodeId>>,  // for each hand, a node for each station from the bridge
  landings: List<NodeId>,     // where on the quays a bridge starts
  ways: List<Way> = [],
  churches: List<Church> = [],
  square: List<NodeId> = [],   // empty until the bank is settled
  walls: List<Wall> = [],      // oldest first, and only the last is standing
  rim: List<NodeId> = [],      // the streets that the next belt of blocks will lie outside
  outlets: List<NodeId> = [],  // where on the rim a new high street may start
  profile: List<F64>,          // the rim's radius, at even steps from one quay to the other
}

pub fn Borough.new(bank: Bank, approach: [NodeId]) -> Borough {
  profile = List.filled(profile_steps + 1, 2.0 * approach_length)
  Borough {
    bank,
    approach,
    quays: [[approach[0]], [approach[0]]],
    landings: [approach[0]],
    profile,
  }
}

pub data CountryRoad { road: Size?, nodes: List<NodeId> }

pub fn fork_of(bank: Bank) -> Point { bank.origin() + bank.inland.scale(approach_length) }

pub fn Borough.fork(self) -> NodeId { @approach[@approach.size - 1] }

// Returns the stones of one of the borough's walls, as they stood in its day.
pub fn Borough.rampart(self, network: Network, wall: Wall) -> Rampart {
  first = @quays[0].find(wall.ring[0]) else panic("a ring starts on a quay")
  last = @quays[1].find(wall.ring[wall.ring.size - 1]) else panic("a ring ends on a quay")
  wall.rampart(network, @quays[1][1..last].reversed() + @quays[0][..first], @landings)
}

pub fn Borough.old_walls(self) -> [Wall] { @walls[..max(@walls.size - 1, 0)] }

pub fn Borough.standing_wall(self, network: Network) -> Rampart? {
  @rampart(network, try @walls.last())
}

// Carries each way on from its head. Roads run out to `radius`, and tracks end among the fields.
pub fn Borough.lay_country_roads(
  self,
  edit network: Network,
  radius: F64,
  edit rng: Rng,
) -> List<CountryRoad> {
  // All of the bank's roads swing together, so that none crosses another.
  swing = Wave(edit rng, 420.0)

  // A road leaves its gate at a right angle to the wall.
  var stubs = Map<NodeId, NodeId>(), laid = List<CountryRoad>()
  gates = @standing_wall(network)?.gates else []
  for way in @ways {
    kind: Kind = if way.road is none { :track } else { :road }
    head = network.at(way.head)
    if gates.min_by(gate => distance(gate.at, head)) is some(gate) and not stubs.has(way.head) {
      stubs[way.head] = network.extend(way.head, gate.at + gate.outward.scale(14.0), :road)
    }

    from = stubs.get(way.head) else way.head
    start = @bank.radius_of(network.at(from))
    start_share = @bank.share_of(network.at(from))

    // A road that shared a gate may be far off its course, and has to return to it gently.
    on_course = @bank.place(start, @bank.road_share(start, way.angle))
    run_in = max(130.0, 2.5 * distance(network.at(from), on_course))
    length = if way.road is none { 110.0 } else { radius - start }
    points = List.filled_by(streets.link_count(length), step => {
      out = F64(step + 1) * link_length
      here = start + out
      course = @bank.road_share(here, way.angle + 12.0 * swing.at(here + 50.0 * way.angle) / here)
      share = mix(start_share, course, ease(out / run_in))

      // Where the wall bulges across its path, the road goes round.
      past_the_wall = radius_at(@profile, share) + 18.0 + min(out / 2.0, 30.0)
      @bank.place(if @walls.is_empty() { here } else { max(here, past_the_wall) }, share)
    })

    laid.push(CountryRoad { road: way.road, nodes: network.lay(from, points, kind) })
  }

  laid
}

// Rises smoothly from 0 to 1, and then stays there.
fn ease(x: F64) -> F64 {
  if x >= 1.0 { 1.0 } else { x * x * (3.0 - 2.0 * x) }
}
