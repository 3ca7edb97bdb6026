// Requests and names for the tests to share.
import ./brief { Bearing, Brief, Era, Flow, Household, Population, RiverWidth, Road, Roads }
import ./census

pub type Bend = Int where -90 <= it <= 90
pub type Bearings = List<Bearing> where it.size > 0

// Any river that a request can describe.
pub data AnyRiver { source: Bearing, bend: Bend, width: RiverWidth }

pub fn request(populations: [Population], bearings: [Bearing] = [10, 140, 215]) -> Brief {
  Brief {
    name: "A Walled Town",
    flow: Flow { source: 280, mouth: 80 },
    river_name: "",
    river_width: 36,
    roads: bearings.map(bearing => Road { bearing }),
    eras: List.filled_by(populations.size, at => Era { label: "{at}", people: populations[at] }),
    household: 5,
    seed: 1,
  }
}

// Returns roads in these directions, without any that are too close. A request allows 10 degrees.
pub fn roads(bearings: [Bearing], apart: Int = 10) -> Roads {
  var kept = List<Road>()
  for bearing in bearings {
    if kept.all(road => brief.angle_between(road.bearing, bearing) >= apart) {
      kept.push(Road { bearing, destination: "{bearing}" })
    }
  }

  kept
}

// The roads from 276 and 296 degrees once lay on top of each other, as both gave way to the river.
pub fn crowded_by_the_river() -> Brief {
  base = Brief { ..request([406, 487]), roads: roads([276, 146, 351, 213, 296, 98, 333, 31]) }
  on_river(base, AnyRiver { source: 297, bend: -90, width: 200 }, 243_450)
}

pub fn on_river(base: Brief, river: AnyRiver, seed: Int) -> Brief {
  flow = Flow { source: river.source, mouth: (river.source + 180 + river.bend) % 360 }
  Brief { ..base, flow, river_width: river.width, seed }
}

// A town's cost to test depends on its houses and not its people, so these are what's limited.
type Houses = Int where 1 <= it <= 800
type History = List<Houses> where 1 <= it.size <= 5

// Any request for a small town. Each era has this many full houses, less `absent` people.
pub data AnyRequest {
  history: History,
  household: Household,
  absent: Size,
  bearings: Bearings,
  river: AnyRiver,
  seed: Int,
}

pub fn AnyRequest.brief(self) -> Brief {
  base = request(@history.map(houses => houses * @household - @absent % @household))
  on_river(Brief { ..base, roads: roads(@bearings), household: @household }, @river, @seed)
}

// Each number picks one of the choices that a request has.
pub data AnyPlace { near: u8, era: u8? }
pub type AnyPlaces = List<AnyPlace> where it.size <= 30

// Returns the places as the host would write them. Only eras that build are used as dates, or else
// most requests would be refused.
pub fn written(wishes: [AnyPlace], asked: Brief) -> List<Text> {
  var words: List<Text> = ["market", "bridge", "church", "anywhere"], dates = List<Text>()
  words.append(asked.roads.map(road => "{road.bearing}"))
  for era, built in census.houses_built(asked.eras, asked.household) {
    if built > 0 { dates.push("@{asked.eras[era].label}") }
  }

  List.filled_by(wishes.size, at => {
    date = if wishes[at].era is some(era) { dates[Int(era) % dates.size] } else { "" }
    "{words[Int(wishes[at].near) % words.size]}{date}:Shop {at + 1}"
  })
}

pub type Syllables = Int where 0 <= it <= 6

pub fn place_name(syllables: Syllables) -> Text { "Ash{"ham".repeat(syllables)}" }

type Printable = u8 where 32 <= it <= 126
type Repeats = Int where 1 <= it <= 20

// Any name in ASCII. Repeating its letters makes long names common.
pub data AnyName { letters: List<Printable>, repeats: Repeats }

pub fn AnyName.text(self) -> Text {
  @letters.map(letter => "{Char(letter)}").join("").repeat(@repeats)
}
