// Works out which houses the last era's people live in, and which stand empty.
import ./brief { Brief }
import ./census
import ./geometry { distance }
import ./plots { Plot, Roof }
import ./town { Town }

// A position among the houses that one era built.
pub data Address { era: Size, house: Size }

pub fn Address.plot(self, town: Town) -> read Plot { town.houses[@era][@house] }
pub fn Address.roof(self, town: Town) -> Roof { @plot(town).roof }
pub fn Address.is_empty(self, town: Town) -> Bool { town.empty.has(self) }

pub spec fn Address.is_in(self, town: Town) -> Bool {
  @era < town.houses.size and @house < town.houses[@era].size
}

// Returns the address of each house that the era built, oldest first.
pub fn built_in(town: Town, era: Size) -> List<Address> {
  require era < town.houses.size
  claim result.size == town.houses[era].size
  claim every house in 0..result.size { result[house] == Address { era, house } }

  List.filled_by(town.houses[era].size, house => Address { era, house })
}

// Returns every house's address, oldest first.
pub fn addresses(town: Town) -> List<Address> {
  claim result.size == town.houses.sum(built => built.size)
  claim result.all_distinct(address => address)
  claim every address in result { address.is_in(town) }

  var all = List<Address>()
  for era in 0..town.houses.size {
    invariant every address in all { address.era < era }

    all.append(built_in(town, era))
  }

  all
}

// Returns how many houses the last era's people fill.
pub fn needed(request: Brief) -> Size {
  // Nobody is left without a roof, and no house could be spared.
  claim result * request.household >= request.eras[request.eras.size - 1].people
  claim (result - 1) * request.household < request.eras[request.eras.size - 1].people

  census.houses_filled(request.eras[request.eras.size - 1].people, request.household)
}

// The people keep the houses that are nearest to the market's well.
pub fn empty_houses(town: Town) -> Set<Address> {
  claim result.size == town.houses.sum(built => built.size) - needed(town.request)
  claim every address in result { address.is_in(town) }

  lived_in = needed(town.request)
  if lived_in == town.houses.sum(built => built.size) { return Set() }
  well = town.market_well()

  // The sort is stable, so of two that are equally far, the newer empties first.
  nearest_first = addresses(town).sorted_by(address => distance(address.roof(town).door, well))
  Set.of(nearest_first[lived_in..])
}
