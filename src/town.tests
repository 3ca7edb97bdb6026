import ./geometry { angle_of, turn_between }
import ./samples

test "each road leaves the map in its own direction, and leads to the market" {
  town = grow(samples.request([300], [0, 60, 140, 215]))
  for index, road in town.request.roads {
    laid =
      town.country_roads.first_where(each => each.road == index) else panic("a road is missing")
    end = laid.nodes[laid.nodes.size - 1]
    expect not town.frame().has(town.network.at(end))
    expect turn_between(angle_of(town.network.at(end)), bearing_angle(road.bearing)).abs() < 0.2
    expect town.network.walk_to_market(end).last() == streets.market
  }
}

test "the market is on the bank with more roads" {
  expect market_side(samples.request([300], [10, 140, 215])) == :right
  expect market_side(samples.request([300], [10, 330, 215])) == :left
}
