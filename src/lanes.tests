import ./streets { snap_distance }

fn expect_small_blocks(seed: Int) {
  (start, block) = blocks.rectangle(220.0, 160.0)
  var network = start, rng = random.new(seed)
  small = subdivide(edit network, [block], 3000.0, edit rng)
  sizes = small.map(each => area(network.points(each.nodes)))
  expect sizes.sum().is_near(220.0 * 160.0, 0.01)
  expect sizes.all(size => smallest_block <= size < 6000.0)
}

test "lanes cut a block into small ones, and lose none of its land" (seed: Int) {
  expect_small_blocks(seed)
}

test "a block isn't left large because the first few lanes didn't fit" { expect_small_blocks(1028) }

test "no lane just misses a junction" (seed: Int) {
  (start, block) = blocks.rectangle(220.0, 160.0)
  var network = start, rng = random.new(seed)
  _ = subdivide(edit network, [block], 3000.0, edit rng)
  junctions = network.nodes.filter(node => node.links.size > 2).map(node => node.at)
  expect junctions.size > 8
  for at, junction in junctions {
    expect junctions[..at].all(other => distance(junction, other) > 0.9 * snap_distance)
  }
}
