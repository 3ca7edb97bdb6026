import ./samples
import ./town { market_bank }

fn hundredths(shares: [F64]) -> List<F64> { shares.map(share => (100.0 * share).round()) }

test "roads that have room stay on their courses" {
  expect hundredths(spread([0.2, 0.5, 0.7], [0.1, 0.1], 0.05)) == [20.0, 50.0, 70.0]
}

test "roads that would meet or change places both give way" {
  expect hundredths(spread([0.5, 0.5], [0.1], 0.05)) == [45.0, 55.0]
  expect hundredths(spread([0.6, 0.4], [0.1], 0.05)) == [45.0, 55.0]
  expect hundredths(spread([0.5, 0.5, 0.5], [0.1, 0.3], 0.05)) == [30.0, 40.0, 70.0]
}

test "no road is pushed into the river" {
  expect hundredths(spread([0.05, 0.05, 0.95, 0.95], [0.1, 0.1, 0.1], 0.05))
    == [5.0, 15.0, 85.0, 95.0]
  expect hundredths(spread([0.5, 0.5, 0.5], [0.9, 0.9], 0.2)) == [20.0, 50.0, 80.0]
}

test "roads from different gates keep apart from their first link, even on the same course" {
  grown = town.grow(samples.request([2000], [180]))
  home = grown.boroughs[market_bank]
  route = home.start_route(grown.network, home.ways[0], grown.country_roads[0].nodes[0])
  var routes: List<Route> = [route, Route { ..route, from: route.from + 1 }], rng = random.new(1)
  home.advance(edit routes, Wave(edit rng, 420.0))
  expect distance(routes[0].end(), routes[1].end()) > 20.0
}

test "a gate keeps away from the river, even if that's furthest from its road's course" {
  grown = town.grow(samples.request([300]))
  home = Borough { ..grown.boroughs[market_bank], walls: [] }
  ring = [0.0, 0.0, 0.0, 0.01, 0.5, 0.99, 1.0, 1.0, 1.0].map(share => home.bank.place(300.0, share))
  for beside_the_quay in [ring[3], ring[5]] {
    way = Way { ..home.ways[0], angle: angle_of(beside_the_quay - home.bank.origin()) }
    expect home.best_gate(grown.network, ring, way) == 4
  }
}
