// Names and numbers the things that a game host can send her players to.
import unicode
import ./brief { Road, on_one_line }
import ./dice { Job }
import ./geometry { Point }
import ./places { Housed }
import ./plots { Roof }
import ./streets { NodeId }
import ./town { Town }

const most_bridges = 12
const most_churches = 12

// In metres, from the middle of each to about its edge.
const market_radius = 10.0
pub const gate_radius = 9.0
const bridge_radius = 12.0

// The thing that's named reaches about `radius` from `at`. Only the host's own places have a roof.
pub data Subject { name: Text, era: Size, at: Point, radius: F64, roof: Roof? = none }

// `line` is the whole entry, as it's printed.
pub data Entry { number: Int, line: Text, subject: Subject }

const compass_points: List<Text> = [
  "North", "North-East", "East", "South-East", "South", "South-West", "West", "North-West",
]

// None of these says how old a thing is or where it stands, so any of them suits any.
const bridge_names: List<Text> = [
  "Abbot's", "Bakers'", "Bishop's", "Brewers'", "Chandlers'", "Coopers'", "Corn", "Drovers'",
  "Dyers'", "Friars'", "Fullers'", "Glovers'", "Halfpenny", "Heron", "King's", "Masons'",
  "Millers'", "Packhorse", "Pilgrims'", "Queen's", "Salt", "Swan", "Tanners'", "Weavers'",
]

const church_names: List<Text> = [
  "All Saints'", "Holy Cross", "Holy Trinity", "St Agatha's", "St Alban's", "St Andrew's",
  "St Anne's", "St Botolph's", "St Bride's", "St Catherine's", "St Clement's", "St Cuthbert's",
  "St Dunstan's", "St Edmund's", "St Helen's", "St Hilda's", "St Leonard's", "St Margaret's",
  "St Martin's", "St Mary's", "St Michael's", "St Olave's", "St Peter's", "St Swithin's",
]

fn place(town: Town, housed: Housed) -> Subject {
  roof = housed.address.roof(town)
  Subject {
    name: housed.name,
    era: housed.address.era,
    at: roof.middle(),
    radius: roof.radius(),
    roof,
  }
}

fn market(town: Town) -> Subject {
  at = town.market_well()
  Subject { name: "Market Square", era: 0, at, radius: market_radius }
}

fn gate_name(road: Road) -> Text {
  // A point such as NNE was rounded down to a whole degree, so a tie goes anticlockwise.
  if road.destination.is_blank() { return "{compass_points[(road.bearing + 22) / 45 % 8]} Gate" }
  destination = unicode.trim(road.destination)
  match destination.cut(' ') {
    (first, some(rest)) if first.equals_no_case_ascii("the") => "{unicode.trim(rest)} Gate"
    else => "{destination} Gate"
  }
}

fn gates(town: Town) -> List<Subject> {
  var listed = List<Subject>(), seen = Set<NodeId>()
  for index, road in town.request.roads {
    gate = town.gate_of(index, town.last_era())
    if not seen.add(gate.node) { continue }
    listed.push(Subject { name: gate_name(road), era: gate.era, at: gate.at, radius: gate_radius })
  }

  listed
}

// The order depends only on the seed. The oldest thing takes the first name, so a later era renames
// nothing.
fn shuffled(take names: List<Text>, seed: Int, job: Job) -> List<Text> {
  var rng = dice.for_job(seed, job)
  rng.shuffle(edit names)
  names
}

fn bridges(town: Town) -> List<Subject> {
  names = shuffled(bridge_names, town.request.seed, :naming_bridges)
  var listed = List<Subject>()
  for index, bridge in town.bridges.first_items(most_bridges) {
    at = bridge.middle(town.network)
    listed.push(Subject {
      name: "{names[index]} Bridge",
      era: bridge.era,
      at,
      radius: bridge_radius,
    })
  }

  listed
}

fn churches(town: Town) -> List<Subject> {
  names = shuffled(church_names, town.request.seed, :naming_churches)
  oldest_first = town.churches().sorted_by(church => church.era)
  var listed = List<Subject>()
  for index, church in oldest_first.first_items(most_churches) {
    name = "{names[index]} Church"
    listed.push(Subject { name, era: church.era, at: church.at, radius: church.radius })
  }

  listed
}

pub fn entries(town: Town, housed: [Housed]) -> List<Entry> {
  // The numbers run from 1, so none is used twice.
  claim every at in 0..result.size { result[at].number == at + 1 }

  own = housed.map(each => place(town, each))
  var all = List<Entry>()
  for subject in own + [market(town)] + gates(town) + bridges(town) + churches(town) {
    number = all.size + 1
    line = on_one_line("{number}. {subject.name} ({town.request.eras[subject.era].label})")
    all.push(Entry { number, line, subject })
  }

  all
}
