// Turns each era's population into a number of houses.
import ./brief { Era, Household, Population }

pub type HouseCount = Int where 0 <= it <= 1_000_000

pub fn houses_filled(people: Population, household: Household) -> HouseCount {
  // Nobody is left without a roof, and no house could be spared.
  claim result * household >= people
  claim (result - 1) * household < people

  people.ceil_div(household)
}

// Returns how many houses have to be added to those that are standing.
fn shortfall(people: Population, household: Household, standing: HouseCount) -> HouseCount {
  claim (standing + result) * household >= people
  claim result == 0 or (standing + result - 1) * household < people

  max(houses_filled(people, household) - standing, 0)
}

// Returns how many houses each era builds. None is ever pulled down.
pub fn houses_built(eras: [Era], household: Household) -> List<HouseCount> {
  claim result.size == eras.size

  // Nobody is left without a roof.
  claim every era in 0..eras.size { result[..era + 1].sum() * household >= eras[era].people }

  // No house is built that its era could do without.
  claim every era in 0..eras.size {
    result[era] == 0 or (result[..era + 1].sum() - 1) * household < eras[era].people
  }

  var built = List<HouseCount>(), standing: HouseCount = 0
  for era in eras {
    added = shortfall(era.people, household, standing)
    built.push(added)
    standing += added
  }

  built
}

pub fn building_eras(eras: [Era], household: Household) -> Int {
  houses_built(eras, household).count(built => built > 0)
}
