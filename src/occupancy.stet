// Works out which houses the last era's people live in, and which stand empty.
import ./brief { Brief }
import ./geometry { distance }
import ./plots { Roof }
import ./town { Town }

// A position among the houses that one era built.
pub data Address { era: Size, house: Size }

pub fn Address.roof(self, town: Town) -> Roof { town.houses[@era][@house].roof }

pub spec fn Address.is_in(self, town: Town) -> Bool {
  @era < town.houses.size and @house < town.houses[@era].size
}

// Returns every house's address, oldest first.
fn addresses(town: Town) -> List<Address> {
  claim result.size == town.houses.sum(built => built.size)
  claim result.all_distinct(address => address)
  claim every address in result { address.is_in(town) }

  var all = List<Address>()
  for era, built in town.houses {
    invariant every address in all { address.era < era }

    for house in 0..built.size { all.push(Address { era, house }) }
  }

  all
}

// Returns how many houses the last era's people fill.
pub fn needed(request: Brief) -> Size {
  // Nobody is left without a roof, and no house could be spared.
  claim result * request.household >= request.eras[request.eras.size - 1].people
  claim (result - 1) * request.household < request.eras[request.eras.size - 1].people

  request.eras[request.eras.size - 1].people.ceil_div(request.household)
}

// The people keep the houses that are nearest to the market's well.
pub fn empty_houses(town: Town) -> Set<Address> {
  claim result.size == town.houses.sum(built => built.size) - needed(town.request)
  claim every address in result { address.is_in(town) }

  lived_in = needed(town.request)
  if lived_in == town.houses.sum(built => built.size) { return Set() }
  well = town.boroughs[0].well(town.network)

  // The sort is stable, so of two that are equally far, the newer empties first.
  nearest_first = addresses(town).sorted_by(address => distance(address.roof(town).door, well))
  Set.of(nearest_first[lived_in..])
}
