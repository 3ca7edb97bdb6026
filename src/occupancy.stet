// Works out which houses the last era's people live in, and which stand empty.
import ./geometry { distance }
import ./plots { Roof }
import ./town { Town }

// A position among the houses that one era built.
pub data Address { era: Size, house: Size }

pub fn Address.roof(self, town: Town) -> Roof { town.houses[@era][@house].roof }

// Returns every house's address, oldest first.
fn addresses(town: Town) -> List<Address> {
  var all = List<Address>()
  for era, built in town.houses {
    for house in 0..built.size { all.push(Address { era, house }) }
  }

  all
}

// The people keep the houses that are nearest to the market's well.
pub fn empty_houses(town: Town) -> Set<Address> {
  needed = town.request.eras[town.last_era()].people.ceil_div(town.request.household)
  if needed == town.houses.sum(built => built.size) { return Set() }
  well = town.boroughs[0].well(town.network)

  // The sort is stable, so of two that are equally far, the newer empties first.
  nearest_first = addresses(town).sorted_by(address => distance(address.roof(town).door, well))
  Set.of(nearest_first[needed..])
}
