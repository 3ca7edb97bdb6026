// A block is a piece of land with streets all round it. A new street cuts one block into two, so
// streets never cross except at a node.
import math { pi }
import ./geometry { Point, Segment, distance, side }
import ./streets { Kind, Network, NodeId }

// The nodes run clockwise.
pub data Block { nodes: List<NodeId> }

// A street that hasn't been laid yet. `from` and `to` are positions in a block's list of nodes.
pub data Cut { from: Size, via: List<Point>, to: Size }

// How far a street keeps from the block's sides: `full` in its middle, and near its ends, `flare`
// for each metre that it has gone.
pub data Clearance { full: F64, flare: F64 }

// Returns the points along a street, without its ends. `bow` bends it like a C and `swerve` like an
// S, each as a share of its length.
pub fn curve(from: Point, to: Point, bow: F64, swerve: F64) -> List<Point> {
  sideways = (to - from).perpendicular()
  count = streets.link_count(distance(from, to))
  List.filled_by(count - 1, step => {
    share = F64(step + 1) / F64(count)
    from.mix(to, share)
      + sideways.scale(bow * (pi * share).sin() + swerve * (2.0 * pi * share).sin())
  })
}

pub fn Cut.fits(self, outline: [Point], clearance: Clearance) -> Bool {
  if @via.is_empty() or not geometry.contains(outline, @via[0]) { return false }
  for step, at in @via {
    from_an_end = min(distance(at, outline[@from]), distance(at, outline[@to]))
    needed = min(clearance.full, clearance.flare * from_an_end)
    link = Segment { from: @via[max(step - 1, 0)], to: at }
    for corner in 0..outline.size {
      edge = side(outline, corner)
      if edge.distance_to(at) < needed or edge.crossing(link) is not none { return false }
    }
  }

  true
}

// Returns the items from one position round to another, including both.
pub fn stretch<T: Copy + Owned>(cycle: [T], from: Size, to: Size) -> List<T> {
  if from <= to { copy cycle[from..=to] } else { cycle[from..] + cycle[..=to] }
}

// Lays the street, and returns the blocks on its two sides.
pub fn Block.split(self, edit network: Network, cut: Cut, kind: Kind) -> List<Block> {
  chain = network.connect(@nodes[cut.from], cut.via, @nodes[cut.to], kind)
  between = chain[1..chain.size - 1]
  [
    Block { nodes: stretch(@nodes, cut.from, cut.to) + between.reversed() },
    Block { nodes: stretch(@nodes, cut.to, cut.from) + between },
  ]
}
