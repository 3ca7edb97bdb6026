import ./samples

test "fields keep off the town, the river and the roads" (river: samples.AnyRiver, seed: Int) {
  set_time_limit(120s)
  grown = town.grow(samples.on_river(samples.request([400]), river, seed))
  fields = divide(grown)
  expect fields.size > 10
  taken = grown.network.nodes.map(node => node.at)
    + grown.river.outline().filter(at => grown.frame().has(at))
  for field in fields { expect taken.all(at => not contains(field.outline, at)) }
}

test "a field's strips cover it" {
  field = Field { outline: [point(0.0, 0.0), point(60.0, 0.0), point(30.0, 25.0)], crop: :strips }
  expect field.strips(10.0).map(strip => geometry.area(strip).round()) == [480.0, 240.0, 30.0]
}
