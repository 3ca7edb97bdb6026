// Sets aside a block for each parish's church.
import ./blocks { Block }
import ./geometry { Bounds, Point, area, contains, distance, point, side }
import ./streets { Network }

const houses_per_parish = 650

// In metres, from a church's middle to its furthest corner.
const smallest_church = 10.0
const largest_church = 21.0

// From the middle of the widest street to its edge, with a little to spare.
const street_margin = 6.0

// The whole building lies within `radius` of `at`.
pub data Church { era: Size, at: Point, radius: F64, yard: List<Point> }

// Returns the largest church that fits in the block.
fn fit(network: Network, block: Block, era: Size) -> Church? {
  yard = network.points(block.nodes)
  bounds = Bounds.around(yard)
  var at = yard[0], room = 0.0
  for row in 1..12 {
    for column in 1..12 {
      spot = bounds.low + bounds.size().times(point(F64(column), F64(row))).scale(1.0 / 12.0)
      if not contains(yard, spot) { continue }
      var clear = F64.infinity()
      for corner in 0..yard.size { clear = min(clear, side(yard, corner).distance_to(spot)) }
      if clear > room {
        at = spot
        room = clear
      }
    }
  }

  radius = min(room - street_margin, largest_church)
  if radius < smallest_church { none } else { Church { era, at, radius, yard } }
}

// A church that could be built, and how far it would be from the nearest that has been.
data Site { block: Block, church: Church, loneliness: F64 }

// A compact block wastes the least land.
fn Site.thrift(self) -> F64 { @church.radius / area(@church.yard).sqrt() }

fn Site.note(edit self, neighbour: Church) {
  @loneliness = min(@loneliness, distance(neighbour.at, @church.at))
}

// Adds a borough's churches for this many new houses, and takes their blocks. The first is by the
// square, and each later one keeps its distance from the rest.
pub fn found(
  edit churches: List<Church>,
  network: Network,
  edit blocks: List<Block>,
  houses: Int,
  square: Point,
  era: Size,
) {
  var sites = blocks.filter_map(block => Site {
    block,
    church: try fit(network, block, era),
    loneliness: 220.0,
  })

  for older in churches {
    for edit site in sites { site.note(older) }
  }

  parishes = (houses + houses_per_parish / 2) / houses_per_parish
  for _ in 0..if churches.is_empty() { max(parishes, 1) } else { parishes } {
    best = if churches.is_empty() {
      sites.find_max_by(site => 200.0 * site.thrift() - distance(site.church.at, square))
    } else {
      sites.find_max_by(site => 400.0 * site.thrift() + site.loneliness)
    }

    chosen = sites.remove(best else break)
    blocks.retain(block => block != chosen.block)
    for edit site in sites { site.note(chosen.church) }
    churches.push(chosen.church)
  }
}
