// Adds bridges wherever both banks have come to have a quay.
import ./borough { Borough }
import ./geometry { Point }
import ./streets { Network, NodeId }

// These are counted in stations along the river.
const closest_bridges = 11
const furthest_bridges = 30

// A bridge keeps clear of the tower where a wall meets the river.
const tower_clearance = 3

pub data Bridge { era: Size, near: NodeId, far: NodeId }

pub fn Bridge.middle(self, network: Network) -> Point {
  network.at(@near).mix(network.at(@far), 0.5)
}

// Returns the new bridges.
pub fn add(
  edit network: Network,
  edit near: Borough,
  edit far: Borough,
  era: Size,
) -> List<Bridge> {
  claim network.keeps(old network)

  var built = List<Bridge>()
  for hand in 0..2 {
    // The banks face each other, so one's first quay is across from the other's last.
    here = copy near.quays[hand]
    there = copy far.quays[1 - hand]
    end = min(here.size, there.size) - tower_clearance
    var last =
      here.find_last_where(node => near.landings.has(node)) else panic("a quay starts at a bridge")
    while last + closest_bridges < end {
      first = last + closest_bridges
      appeal = List.filled_by(min(last + furthest_bridges, end) - first, at => {
        traffic(network, here[first + at]) + traffic(network, there[first + at])
      })

      best = appeal.find_max_by(each => each) else panic("there's a station to choose")

      // Where no street comes down to the river yet, a later era may find a better place.
      if appeal[best] == 0.0 and last + furthest_bridges >= end { break }
      last = first + best
      network.join(here[last], there[last], :bridge)
      near.landings.push(here[last])
      far.landings.push(there[last])
      built.push(Bridge { era, near: here[last], far: there[last] })
    }
  }

  built
}

// Measures the streets that come down to the quay here. A ring road counts for the most.
fn traffic(network: Network, landing: NodeId) -> F64 {
  kinds = network.nodes[landing].links.map(link => network.links[link].kind)
  kinds.sum(kind => if kind == :quay { 0.0 } else { kind.width })
}
