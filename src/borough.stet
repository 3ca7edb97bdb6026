// The part of the town that's on one bank.
import random { Rng }
import ./bank { Bank }
import ./dice { Wave }
import ./geometry { Point, mix }
import ./streets { Network, NodeId, link_length }

// How far the street from the first bridge runs inland.
const approach_length = 32.0

// A way out of town, which has been built as far as `head`. One with no road only serves the
// fields.
pub data Way { angle: F64, head: NodeId, road: Size? }

// `approach` runs from the foot of the first bridge to where the ways part.
pub data Borough { bank: Bank, approach: List<NodeId>, ways: List<Way> = [] }

pub data CountryRoad { road: Size?, nodes: List<NodeId> }

pub fn fork_of(bank: Bank) -> Point { bank.origin() + bank.inland.scale(approach_length) }

pub fn Borough.fork(self) -> NodeId { @approach[@approach.size - 1] }

// Carries each way on from its head. Roads run out to `radius`, and tracks end among the fields.
pub fn Borough.lay_country_roads(
  self,
  edit network: Network,
  radius: F64,
  edit rng: Rng,
) -> List<CountryRoad> {
  // All of the bank's roads swing together, so that none crosses another.
  swing = Wave(edit rng, 420.0)
  var laid = List<CountryRoad>()
  for way in @ways {
    head = network.at(way.head)
    start = @bank.radius_of(head)
    start_share = @bank.share_of(head)
    length = if way.road is none { 110.0 } else { radius - start }
    points = List.filled_by(streets.link_count(length), step => {
      out = F64(step + 1) * link_length
      here = start + out
      share = @bank.road_share(here, way.angle + 12.0 * swing.at(here + 50.0 * way.angle) / here)
      @bank.place(here, mix(start_share, share, ease(out / 130.0)))
    })

    nodes = network.lay(way.head, points, if way.road is none { :track } else { :road })
    laid.push(CountryRoad { road: way.road, nodes })
  }

  laid
}

// Rises smoothly from 0 to 1, and then stays there.
fn ease(x: F64) -> F64 {
  if x >= 1.0 { 1.0 } else { x * x * (3.0 - 2.0 * x) }
}
