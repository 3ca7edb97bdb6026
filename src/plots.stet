// Cuts a block into narrow plots, each with room for a house on the street.
import random { Rng }
import ./blocks { Block }
import ./dice { between }
import ./geometry { Point, Segment, clip, direction, distance, gap_between, shortest_line }
import ./streets { LinkId, Network }

// From the edge of a street to the front of a house.
const doorstep = 0.7

// The least room between a house and any street, and between two houses.
const street_gap = 0.2
const house_gap = 0.15

const deepest_plot = 34.0
const narrowest_house = 4.2
const shallowest_house = 6.5

// `door` is the middle of the front wall, and `inward` points away from the street.
pub data Roof { door: Point, inward: Point, width: F64, depth: F64 }

// `land` is a convex shape that includes the roof.
pub data Plot { street: LinkId, roof: Roof, land: List<Point> = [] }

// One of the links round a block.
data Frontage { link: LinkId, line: Segment, half_width: F64 }

// These run clockwise, starting with the front wall.
pub fn Roof.corners(self) -> [Point; 4] {
  half = @inward.perpendicular().scale(@width / 2.0)
  back = @door + @inward.scale(@depth)
  [@door + half, @door - half, back - half, back + half]
}

pub fn Roof.middle(self) -> Point { @door + @inward.scale(@depth / 2.0) }

// No part of the roof is further than this from its middle.
pub fn Roof.radius(self) -> F64 { (@width * @width + @depth * @depth).sqrt() / 2.0 }

fn Frontage.new(network: Network, link: LinkId, line: Segment) -> Frontage {
  Frontage { link, line, half_width: network.links[link].kind.width / 2.0 }
}

// Includes the streets that only touch the block, since a wide one can reach round a corner.
fn streets_near(network: Network, block: Block) -> List<Frontage> {
  links = Set.of(block.nodes.flat_map(node => network.nodes[node].links))
  links.map(link => Frontage(network, link, network.segment(link)))
}

fn Roof.is_clear_of(self, near: [Frontage], plots: [Plot]) -> Bool {
  corners = @corners()
  middle = @middle()
  radius = @radius()
  for street in near {
    needed = street.half_width + street_gap
    if street.line.distance_to(middle) > radius + needed { continue }
    if gap_between(corners, [street.line.from, street.line.to]) < needed { return false }
  }

  plots.all(plot => {
    distance(middle, plot.roof.middle()) > radius + plot.roof.radius() + house_gap
      or gap_between(corners, plot.roof.corners()) >= house_gap
  })
}

// Returns the block's sides in rows, one for each stretch of street of the same width. The widest
// streets come first, so that their houses get the corners.
fn rows(network: Network, block: Block) -> List<List<Frontage>> {
  var all = List<List<Frontage>>()
  for at, node in block.nodes {
    next = block.nodes[(at + 1) % block.nodes.size]
    line = Segment { from: network.at(node), to: network.at(next) }
    front = Frontage(network, network.link_between(node, next), line)
    if all.is_empty() or all[all.size - 1][0].half_width != front.half_width { all.push([]) }
    all[all.size - 1].push(front)
  }

  all.sorted_by(row => -row[0].half_width)
}

// Returns a plot whose door is this far along the row, or none if the row is shorter.
fn plot_at(row: [Frontage], along: F64, width: F64, depth: F64) -> Plot? {
  var left = along
  for front in row {
    if left > front.line.length() {
      left -= front.line.length()
      continue
    }

    ahead = direction(front.line.from, front.line.to)
    inward = ahead.perpendicular()
    door = front.line.from + ahead.scale(left) + inward.scale(front.half_width + doorstep)
    return Plot { street: front.link, roof: Roof { door, inward, width, depth } }
  }

  none
}

// Walks along each street, and stakes out a plot wherever a house fits.
pub fn stake_out(network: Network, block: Block, edit rng: Rng) -> List<Plot> {
  outline = network.points(block.nodes)
  near = streets_near(network, block)
  var plots = List<Plot>()
  for row in rows(network, block) {
    length = row.sum(front => front.line.length())

    // Houses are grander on the main streets.
    grandeur = if row[0].half_width >= 3.0 { 1.0 } else { 0.0 }
    var along = 0.0
    while along < length {
      width = between(edit rng, 4.6, 6.6) + 0.4 * grandeur
      depth = between(edit rng, 7.5, 10.5) + 1.5 * grandeur
      sizes = [(width, depth), (narrowest_house, depth), (width, shallowest_house)]
      var step = 0.4
      for (wide, deep) in sizes {
        plot = plot_at(row, along + wide / 2.0, wide, deep) else continue
        if plot.roof.is_clear_of(near, plots) and geometry.contains(outline, plot.roof.door) {
          plots.push(plot)
          step = wide + 2.0 * house_gap
          break
        }
      }

      along += step
    }
  }

  share_land(edit plots, near)
  plots
}

// Gives each plot the land beside and behind its house, up to halfway to each other house.
fn share_land(edit plots: List<Plot>, near: [Frontage]) {
  for edit plot in plots {
    door = plot.roof.door - plot.roof.inward.scale(doorstep)
    plot.land.extend(
      Roof { ..plot.roof, door, width: plot.roof.width + 12.0, depth: deepest_plot }.corners()
    )
  }

  for second in 0..plots.size {
    for first in 0..second {
      gap = shortest_line(plots[first].roof.corners(), plots[second].roof.corners())
      toward = direction(gap.from, gap.to)
      fence = gap.from.mix(gap.to, 0.5).dot(toward)
      plots[first].land = clip(plots[first].land, toward, fence)
      plots[second].land = clip(plots[second].land, -toward, -fence)
    }
  }

  // Where a street bends, its paving may hide a sliver of a plot.
  for edit plot in plots {
    for street in near {
      line = [street.line.from, street.line.to]
      if gap_between(plot.land, line) >= street.half_width - doorstep { continue }
      gap = shortest_line(plot.roof.corners(), line)
      toward = direction(gap.from, gap.to)
      plot.land = clip(plot.land, toward, gap.to.dot(toward) - street.half_width)
    }
  }
}
