// Extends lanes across large blocks, until each block is the right size for house plots.
import random { Rng }
import ./blocks { Block, Clearance, Cut, stretch }
import ./dice { between }
import ./geometry { Point, Segment, area, direction, distance, heading, side }
import ./streets { Network }

// Leaves room for two rows of houses, and meets other streets at more than 50 degrees.
const clearance = Clearance { full: 30.0, flare: 0.77 }

// Lanes are tried in batches, until a batch has one that fits.
const batch_size = 28
const batches = 8

// No lane cuts off less than this many square metres.
const smallest_block = 1100.0

// A lane across more land than this is an important one, and is laid wider.
const street_land = 11_000.0

// Returns the blocks that these are cut into. Each has about `land` square metres or less.
pub fn subdivide(
  edit network: Network,
  take belt: List<Block>,
  land: F64,
  edit rng: Rng,
) -> List<Block> {
  claim network.keeps(old network)

  var finished = List<Block>()
  while belt.pop() is some(block) {
    size = area(network.points(block.nodes))
    if size > land * between(edit rng, 0.8, 1.25)
        and best_lane(network, block, edit rng) is some(cut) {
      belt.append(block.split(edit network, cut, if size > street_land { :street } else { :lane }))
    } else {
      finished.push(block)
    }
  }

  finished
}

fn best_lane(network: Network, block: Block, edit rng: Rng) -> Cut? {
  outline = network.points(block.nodes)
  for _ in 0..batches {
    var ranked = List<(F64, Cut)>()
    for _ in 0..batch_size {
      cut = propose(network, block, outline, edit rng) else continue
      ranked.push((awkwardness(network, block, outline, cut) else continue, cut))
    }

    ranked.sort_by(((cost, _)) => cost)
    for (_, cut) in ranked {
      if cut.fits(outline, clearance) { return cut }
    }
  }

  none
}

// Starts a lane somewhere on the block's edge, and extends it until it meets another street.
fn propose(network: Network, block: Block, outline: [Point], edit rng: Rng) -> Cut? {
  from = snap(network, block, rng.below(outline.size))
  along = direction(outline[(from + outline.size - 1) % outline.size], side(outline, from).to)
  aim = along.perpendicular().rotate(heading(between(edit rng, -0.2, 0.2)))
  to = snap(network, block, try first_hit(outline, from, aim))
  if to == from { return none }
  bow = between(edit rng, -0.075, 0.075)
  Cut {
    from,
    via: blocks.curve(outline[from], outline[to], bow, between(edit rng, -0.03, 0.03)),
    to,
  }
}

// Returns the corner that's nearest to where a straight line from this one meets the outline.
fn first_hit(outline: [Point], from: Size, aim: Point) -> Size? {
  start = outline[from]
  ray = Segment {
    from: start + aim,
    to: start + aim.scale(geometry.Bounds.around(outline).size().length()),
  }

  var hit: Size? = none, shortest = F64.infinity()
  for corner in 0..outline.size {
    edge = side(outline, corner)
    at = ray.crossing(edge) else continue
    if distance(start, at) >= shortest { continue }
    shortest = distance(start, at)
    hit = if distance(at, edge.from) < distance(at, edge.to) {
      corner
    } else {
      (corner + 1) % outline.size
    }
  }

  hit
}

fn snap(network: Network, block: Block, position: Size) -> Size {
  block.nodes.find(network.snap(block.nodes[position]))
    else panic("a block's side ends at a junction")
}

// The best lane is short, halves its block, and carries on from streets that are already there.
// Returns none for one that would cut off a scrap.
fn awkwardness(network: Network, block: Block, outline: [Point], cut: Cut) -> F64? {
  whole = area(outline)
  one_side = area(stretch(outline, cut.from, cut.to) + cut.via.reversed())
  if min(one_side, whole - one_side) < smallest_block { return none }
  length = distance(outline[cut.from], outline[cut.to])
  crossroads = [cut.from, cut.to].count(end => network.is_junction(block.nodes[end]))
  length / whole.sqrt() + 2.0 * (one_side / whole - 0.5).abs() - 0.16 * F64(crossroads)
}
