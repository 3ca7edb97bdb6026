import ./geometry { point }

test "a street that's laid from another leads back to the market" {
  var network = Network(point(0.0, 0.0))
  high = network.lay(market, [point(10.0, 0.0), point(20.0, 0.0)], :high_street)
  lane = network.lay(high[1], [point(10.0, 10.0)], :lane)
  expect network.walk_to_market(lane[1]) == [lane[1], high[1], market]

  expect network.connect(lane[1], [point(20.0, 10.0)], high[2], :lane) == [3, 4, 2]
  expect network.nodes.map(node => node.links.size) == [1, 3, 2, 2, 2]
}

test "a line is cut into links of about ten metres" {
  expect waypoints(point(0.0, 0.0), point(0.0, 24.0)) == [point(0.0, 12.0)]
  expect waypoints(point(0.0, 0.0), point(0.0, 2.0)).is_empty()
}

test "a near miss snaps to the junction" {
  var network = Network(point(0.0, 0.0))
  high = network.lay(market, waypoints(point(0.0, 0.0), point(80.0, 0.0)), :high_street)
  _ = network.extend(high[3], point(30.0, 10.0), :lane)
  expect high.map(node => network.snap(node)) == [0, 3, 3, 3, 3, 3, 6, 7]
}
