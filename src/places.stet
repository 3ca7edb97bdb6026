// Reads the game host's own places, and finds each a house. They aren't part of the request that
// the town grows from, so they can't change it.
import random { Rng }
import ./brief { Brief }
import ./dice
import ./geometry { Point, distance }
import ./occupancy { Address }
import ./town { Town, market_bank }

pub const most_places = 30

// A gate is given by its road's position in the request.
pub type Whereabouts = market | bridge | church | gate(Size) | anywhere

// `written` is the whole option, for a refusal to quote.
pub data Place { written: Text, name: Text, near: Whereabouts, era: Size? }

pub data Housed { name: Text, address: Address }

pub table Mistake | message: Str {
  no_name         | "it needs a name, as in WHERE:NAME"
  unknown_where   | "WHERE has to be market, bridge, church, anywhere or a road's direction"
  no_such_road    | "no road has that direction"
  unclear_era     | "ERA has to be the name of exactly one era"
  era_with_colon  | "an era with a colon in its name can't date a place"
  no_church       | "the market's bank has no church"
  no_free_house   | "no free house is left for it"
}

pub data Refusal { written: Text, mistake: Mistake }

fn read_whereabouts(word: Str, request: Brief) -> Whereabouts {
  match word.lower_ascii() {
    "market" => :market
    "bridge" => :bridge
    "church" => :church
    "anywhere" => :anywhere
    else => {
      bearing = brief.read_bearing(word) else fail Mistake.unknown_where
      :gate(
        request.roads.find_where(road => road.bearing == bearing) else fail Mistake.no_such_road
      )
    }
  }
}

fn read_era(label: Str, request: Brief) -> Size {
  first = request.eras.find_where(era => era.label == label) else fail Mistake.unclear_era
  if request.eras[first + 1..].any(era => era.label == label) { fail Mistake.unclear_era }
  first
}

// A place's name starts at the first colon, so it would take the rest of such an era's name.
fn starts_with_a_colon_era(text: Str, request: Brief) -> Bool {
  request.eras.any(era => era.label.has(':') and text.starts_with("{era.label}:"))
}

fn read_place(written: Str, request: Brief) -> Place {
  (location, some(name)) = written.cut(':') else fail Mistake.no_name
  if name.is_blank() { fail Mistake.no_name }
  (word, date) = location.cut('@')
  near = read_whereabouts(word, request)
  if date is some(start) and starts_with_a_colon_era("{start}:{name}", request) {
    fail Mistake.era_with_colon
  }

  Place { written, name, near, era: date.map(label => read_era(label, request)) }
}

// Each is WHERE:NAME or WHERE@ERA:NAME.
pub fn read(options: [Text], request: Brief) -> List<Place> {
  options.map(written => read_place(written, request) catch mistake {
    fail Refusal { written, mistake }
  })
}

// Returns the point that the place wants to be near, or none if anywhere will do.
fn Place.landmark(self, town: Town) -> Point? {
  match @near {
    :market => town.market_well()
    :bridge => town.bridges[0].middle(town.network)
    :church => town.boroughs[market_bank].churches.first()?.at
      else fail Refusal { written: @written, mistake: :no_church }
    :gate(road) => town.gate_of(road, @era else town.last_era()).at
    :anywhere => none
  }
}

// The address is one of the town's houses. It's of the place's era if it has one, or else lived in.
spec fn Place.suits(self, town: Town, address: Address) -> Bool {
  address.is_in(town)
    and if @era is none { not town.empty.has(address) } else { @era == address.era }
}

// Returns the houses that the place could take, oldest first. A dated place chooses as in its own
// era, when every house was lived in, since a later era that empties some mustn't move it.
fn Place.free_houses(self, town: Town, taken: [Address]) -> List<Address> {
  claim every address in result { @suits(town, address) and not taken.has(address) }

  if @era is some(era) {
    return occupancy.built_in(town, era).filter(address => not taken.has(address))
  }

  occupancy.addresses(town).filter(address => not address.is_empty(town) and not taken.has(address))
}

fn Place.choose(self, town: Town, taken: [Address], edit rng: Rng) -> Address {
  claim if succeeds { @suits(town, result) and not taken.has(result) }

  free = @free_houses(town, taken)
  if free.is_empty() { fail Refusal { written: @written, mistake: :no_free_house } }
  landmark = @landmark(town) else return free[rng.below(free.size)]
  free.min_by(address => distance(address.roof(town).door, landmark)) else panic("one is free")
}

// Each place that has had its turn has a house that suits it, and has it to itself.
spec fn are_fair(homes: Map<Size, Address>, town: Town, wanted: [Place]) -> Bool {
  every index, home in homes {
    index < wanted.size
      and wanted[index].suits(town, home)
      and every other, its_home in homes { other == index or its_home != home }
  }
}

// Returns the places in the order given, each with its house.
pub fn house(town: Town, wanted: [Place]) -> List<Housed> {
  claim if succeeds {
    result.size == wanted.size and every at in 0..result.size {
      result[at].name == wanted[at].name and wanted[at].suits(town, result[at].address)
    }
  }

  // No two places share a house.
  claim if succeeds {
    every late in 0..result.size {
      every early in 0..late { result[early].address != result[late].address }
    }
  }

  var rng = dice.for_job(town.request.seed, :housing_places), homes = Map<Size, Address>()

  // The oldest places go first, and those with no date last. They share the random numbers, so in
  // any other order a later era's place could move an older one.
  undated = town.houses.size
  for turn in 0..=undated {
    invariant are_fair(homes, town, wanted)

    for index, place in wanted {
      if (place.era else undated) == turn {
        homes[index] = place.choose(town, homes.values(), edit rng)
      }
    }
  }

  List.filled_by(wanted.size, index => {
    Housed { name: wanted[index].name, address: homes.get(index) else panic("each had a turn") }
  })
}
