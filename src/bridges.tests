import ./samples
import ./town

fn bridge_count(grown: town.Town) -> Int { grown.network.links.count(link => link.kind == :bridge) }

test "a town on one bank has one bridge" {
  expect bridge_count(town.grow(samples.request([2000]))) == 1
}

test "a town on both banks has more, with a gate at each end" {
  grown = town.grow(samples.request([2000, 6000, 12_000]))
  expect bridge_count(grown) >= 3
  for id, link in grown.network.links {
    if link.kind != :bridge { continue }
    span = grown.network.segment(id)
    for wall in grown.standing_walls() {
      expect wall.gates.count(gate => span.distance_to(gate.at) < 1.0) == 1
    }
  }
}
