import ./geometry { Bounds, point }
import ./samples
import ./town { market_bank }

test "the people need as many houses as they fill, rounding up" {
  (people, empty) = each((300, 0), (296, 0), (295, 1), (6, 58), (1, 59))
  expect town.grow(samples.request([300, people])).empty.size == empty
}

test "only the last era's people count" {
  (people, empty) = each((200, 20), (300, 0), (400, 0))
  expect town.grow(samples.request([300, 50, people])).empty.size == empty
}

// This works from "Empty houses" in README.md, and empties one house at a time.
fn plain_empty_houses(grown: Town) -> Set<Address> {
  well = Bounds.around(grown.network.points(grown.boroughs[market_bank].square)).middle()
  people = grown.request.eras[grown.request.eras.size - 1].people
  var lived_in = List<(F64, Size, Size)>(), empty = Set<Address>()
  for era, built in grown.houses {
    for house, plot in built { lived_in.push((distance(well, plot.roof.door), era, house)) }
  }

  while (lived_in.size - 1) * grown.request.household >= people {
    (_, era, house) = lived_in.remove(lived_in.find_max_by(it => it) else panic("one is left"))
    _ = empty.add(Address { era, house })
  }

  empty
}

test "in any town, the houses that are farthest from the well stand empty" (
  asked: samples.AnyRequest,
) {
  set_time_limit(120s)
  grown = town.grow(asked.brief())
  expect grown.empty == plain_empty_houses(grown)
}

test "of houses that are equally far, the newer empties first" {
  var grown = town.grow(samples.request([150, 300, 140]))
  for edit built in grown.houses {
    for edit plot in built { plot.roof.door = point(500.0, 500.0) }
  }

  newest = List.filled_by(30, house => Address { era: 1, house })
  next_newest = [28, 29].map(house => Address { era: 0, house })
  expect empty_houses(grown) == Set.of(newest + next_newest)
}
