import ./geometry { point }

test "plots line all four sides of a block, and leave its middle free" (seed: Int) {
  (network, block) = blocks.rectangle(80.0, 50.0)
  var rng = random.new(seed)
  plots = stake_out(network, block, edit rng)
  expect 26 <= plots.size <= 46
  for inward in [point(0.0, 1.0), point(-1.0, 0.0), point(0.0, -1.0), point(1.0, 0.0)] {
    expect plots.count(plot => plot.roof.inward.dot(inward) > 0.99) >= 2
  }

  for plot in plots {
    expect plot.roof.width < plot.roof.depth + 0.2
    expect network.segment(plot.street).distance_to(plot.roof.door).is_near(2.4 + doorstep, 1e-6)
    expect plot.roof.corners().all(at => 2.4 < at.x < 77.6 and 2.4 < at.y < 47.6)
    expect not geometry.contains(plot.roof.corners(), point(40.0, 25.0))
  }
}

test "a block that's too thin for a house has no plots" {
  (network, block) = blocks.rectangle(11.0, 9.0)
  var rng = random.new(1)
  expect stake_out(network, block, edit rng).is_empty()
}

test "each plot holds its house, and no two share any land" (seed: Int) {
  (network, block) = blocks.rectangle(80.0, 50.0)
  var rng = random.new(seed)
  plots = stake_out(network, block, edit rng)
  for at, plot in plots {
    expect plot.roof.corners().all(corner => geometry.contains(plot.land, corner))
    expect plots[..at].all(other => gap_between(plot.land, other.land) > -1e-5)
  }

  expect plots.sum(plot => geometry.area(plot.land)) > 0.8 * 75.2 * 45.2
}
