import ./samples
import ./town { far_bank }

test "a church fits inside its block, clear of the streets" {
  (network, block) = blocks.rectangle(60.0, 40.0)
  church = fit(network, block, 0) else panic("there's room")
  expect church.radius.is_near(14.0, 1e-6) and church.at.y.is_near(20.0, 1e-6)

  (thin_network, thin) = blocks.rectangle(90.0, 30.0)
  expect fit(thin_network, thin, 0) is none
}

test "the first church is by the market, and no house is in a churchyard" {
  grown = town.grow(samples.request([1200, 8000]))
  expect grown.churches().size >= 3 and not grown.boroughs[far_bank].churches.is_empty()
  expect distance(grown.churches()[0].at, grown.network.at(streets.market)) < 100.0
  for church in grown.churches() {
    expect grown.houses.all(era => era.all(house => not contains(church.yard, house.roof.middle())))
  }
}
