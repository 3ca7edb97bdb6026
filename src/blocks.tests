import ./geometry { area, point }
import ./streets { waypoints }

// Returns a rectangle of streets, with a node every ten metres.
pub fn rectangle(width: F64, height: F64) -> (Network, Block) {
  corners = [point(0.0, 0.0), point(width, 0.0), point(width, height), point(0.0, height)]
  var network = Network(corners[0]), via = List<Point>()
  for at in 0..4 {
    if at > 0 { via.push(corners[at]) }
    via.extend(waypoints(corners[at], corners[(at + 1) % 4]))
  }

  var nodes = network.connect(streets.market, via, streets.market, :street)
  nodes.pop()
  (network, Block { nodes })
}

fn cut_across(outline: [Point], from: Size, to: Size, bow: F64) -> Cut {
  Cut { from, via: curve(outline[from], outline[to], bow, 0.0), to }
}

test "a street cuts a block into two that share its land" {
  (start, block) = rectangle(100.0, 60.0)
  var network = start
  halves = block.split(edit network, cut_across(network.points(block.nodes), 3, 23, 0.0), :lane)
  expect halves.map(half => area(network.points(half.nodes)).round()) == [4200.0, 1800.0]
}

test "a street doesn't fit if it leaves the block or runs close along a side" {
  (network, block) = rectangle(100.0, 60.0)
  outline = network.points(block.nodes)
  clearance = Clearance { full: 20.0, flare: 0.6 }
  expect cut_across(outline, 3, 23, 0.05).fits(outline, clearance)
  expect not cut_across(outline, 1, 25, 0.0).fits(outline, clearance)
  expect not cut_across(outline, 3, 23, 0.9).fits(outline, Clearance { full: 0.0, flare: 0.0 })
}
