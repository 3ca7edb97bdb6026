import ./brief { Era }
import ./samples

fn read_one(written: Str) -> Place {
  base = samples.request([10], [202, 90])
  labels: List<Text> = ["1100", "Twice", "Twice", "Kings@War"]
  read_place(written, Brief { ..base, eras: labels.map(label => Era { label, people: 10 }) })
}

test "a place is where it is, perhaps an era, and everything after the first colon" {
  (written, near, era, name): (Str, Whereabouts, Size?, Str) = each(
    ("MARKET:Hob & Nob: <Ales>", :market, none, "Hob & Nob: <Ales>"),
    ("Bridge@1100:Toll", :bridge, 0, "Toll"),
    ("church:Tom@1100", :church, none, "Tom@1100"),
    ("anywhere@Kings@War:Den", :anywhere, 3, "Den"),
    ("ssw:Inn", :gate(0), none, "Inn"),
    ("202:Inn", :gate(0), none, "Inn"),
    ("090:Inn", :gate(1), none, "Inn"),
  )
  expect read_one(written) == Place { written, name, near, era }
}

test "each mistake in a place is told apart" {
  expect read_one(each("market", "market:", "market: \t", "")) fails :no_name
  expect read_one(each("castle:Keep", ":Inn", "360:Inn", "@1100:Inn")) fails :unknown_where
  expect read_one(each("N:Inn", "203:Inn")) fails :no_such_road
  expect read_one(each("E@:Inn", "E@110:Inn", "E@Twice:Inn", "E@kings@war:Inn")) fails :unclear_era
}

// With so few letters, one era's name often begins another's.
table Letter | text: Str {
  a          | "a"
  colon      | ":"
  at         | "@"
}

type Word = List<Letter> where 1 <= it.size <= 3

fn spelled(word: Word) -> Text { word.map(letter => letter.text).join("") }

test "any dated place gets the era and the name that were meant, or is refused" (
  date: Word,
  name: Word,
  others: List<Word>,
) {
  labels = Set.of([spelled(date)] + others.map(word => spelled(word))).keys()
  request = Brief { ..samples.request([10]), eras: labels.map(label => Era { label, people: 10 }) }
  written = "market@{spelled(date)}:{spelled(name)}"

  // It can be read in more than one way if what comes before any later colon is an era too.
  parts = "{spelled(date)}:{spelled(name)}".split(':').list()
  may_mean_a_colon = any count in 2..parts.size { labels.has(parts[..count].join(":")) }
  places = read([written], request) catch refusal {
    expect may_mean_a_colon and refusal.written == written
    expect refusal.mistake.message.contains("colon")
    return
  }

  expect places == [Place { written, name: spelled(name), near: :market, era: 0 }]
  expect not may_mean_a_colon
}

test "a place by the church is refused if the market's bank has none" {
  var grown = town.grow(samples.request([50]))
  grown.boroughs[market_bank].churches.clear()
  expect house(grown, read(["church:Inn"], grown.request)) fails Refusal { mistake: :no_church, .. }
}

// This works from README.md's table of WHEREs, and finds an old gate by growing the town only that
// far.
fn plain_landmark(grown: Town, place: Place) -> Point? {
  match place.near {
    :anywhere => none
    :market =>
      geometry.Bounds.around(grown.network.points(grown.boroughs[market_bank].square)).middle()
    :church => grown.churches()[0].at
    :bridge => {
      first = grown.network.links.find_where(link => link.kind == :bridge) else panic("it has one")
      span = grown.network.segment(first)
      span.from.mix(span.to, 0.5)
    }
    :gate(road) => {
      era = place.era else return grown.gate_of(road, grown.houses.size - 1).at
      town.grow(Brief { ..grown.request, eras: grown.request.eras[..=era] }).gate_of(road, era).at
    }
  }
}

fn may_take(grown: Town, place: Place, address: Address) -> Bool {
  if place.era is some(era) { address.era == era } else { not grown.empty.has(address) }
}

fn expect_fair_turns(request: Brief, options: [Text]) {
  grown = town.grow(request)
  wanted = read(options, request)
  turns = List
    .filled_by(wanted.size, at => at)
    .sorted_by(at => (wanted[at].era is none, wanted[at].era else 0))
  var free = List<Address>()
  for era, built in grown.houses {
    free.append(List.filled_by(built.size, at => Address { era, house: at }))
  }

  // Whether the houses run out is only a matter of counting, once the earlier turns are known.
  for turn, at in turns {
    earlier = house(grown, turns[..turn].map(other => wanted[other]))
    rivals = earlier.count(other => may_take(grown, wanted[at], other.address))
    if rivals < free.count(address => may_take(grown, wanted[at], address)) { continue }
    _ = house(grown, wanted) catch refusal {
      expect refusal == Refusal { written: options[at], mistake: :no_free_house }
      return
    }

    panic("it should have been refused")
  }

  housed = house(grown, wanted)
  expect housed.map(each => each.name) == wanted.map(place => place.name)
  for at in turns {
    (place, home) = (wanted[at], housed[at].address)
    allowed = free.filter(address => may_take(grown, place, address))
    expect allowed.has(home)
    if plain_landmark(grown, place) is some(landmark) {
      walk = distance(home.roof(grown).door, landmark)
      expect allowed.all(other => walk <= distance(other.roof(grown).door, landmark))
    }

    free.retain(address => address != home)
  }
}

test "each place in its turn takes the nearest free house, or is refused for want of one" (
  asked: samples.AnyRequest,
  wishes: samples.AnyPlaces,
) {
  set_time_limit(120s)
  expect_fair_turns(asked.brief(), samples.written(wishes, asked.brief()))
}

const dated: List<Text> = [
  "anywhere:A", "10:B", "market:C", "anywhere@0:D", "anywhere@1:E", "10@0:F", "10@1:G", "140@0:H",
  "215@1:I", "market@0:J", "market@1:K", "church@1:L", "bridge@1:M", "anywhere@1:N",
]

test "each place takes the nearest free house, where every road has had several gates" {
  set_time_limit(120s)
  expect_fair_turns(samples.request([1200, 3600, 8500]), dated)
}

test "after a plague, each place takes the nearest free house, or is refused if too few are left" {
  set_time_limit(120s)
  expect_fair_turns(samples.request([1200, 3600, each(1500, 100, 10)]), dated)
}

fn expect_dated_places_to_stay(request: Brief, options: [Text], later: Era) {
  wanted = read(options, request)
  before = house(town.grow(request), wanted) catch Refusal { mistake: :no_free_house, .. } {
    return
  }

  grown = town.grow(Brief { ..request, eras: request.eras + [later] })
  after = house(grown, wanted) catch refusal {
    // The era may leave too few houses lived in for the places with no date. The rest still stay.
    expect later.people.ceil_div(request.household) < wanted.size
    expect wanted.any(place => place.written == refusal.written and place.era is none)
    house(grown, wanted.filter(place => place.era is not none))
  }

  for at, place in wanted { expect place.era is none or after.has(before[at]) }
}

type LaterHouses = Int where 1 <= it <= 1500

test "a later era moves no dated place in any town" (
  asked: samples.AnyRequest,
  wishes: samples.AnyPlaces,
  houses: LaterHouses,
) {
  set_time_limit(120s)
  later = Era { label: "later", people: houses * asked.household }
  expect_dated_places_to_stay(asked.brief(), samples.written(wishes, asked.brief()), later)
}

// Tells the town's history only as far as each era in turn, with the places dated up to then.
fn expect_each_era_to_know_its_places(request: Brief, options: [Text]) {
  wanted = read(options, request)
  housed = house(town.grow(request), wanted)
  for last in 0..request.eras.size {
    known = wanted.filter(place => place.era is some(era) and era <= last)
    earlier = house(town.grow(Brief { ..request, eras: request.eras[..=last] }), known)
    expect earlier.all(place => housed.has(place))
  }
}

// Each era builds this many houses, which is enough for all the places.
type NewHouses = Int where 40 <= it <= 200
type Growth = List<NewHouses> where 2 <= it.size <= 4

test "a dated place's house depends on no later era or its places, in any order" (
  growth: Growth,
  wishes: samples.AnyPlaces,
  seed: Int,
) {
  set_time_limit(120s)
  populations: List<brief.Population> = List.filled_by(growth.size, era => 5 * growth[..=era].sum())
  request = Brief { ..samples.request(populations), seed }

  // Each era has a place that's picked by chance, and all are given in a random order.
  var options = samples.written(wishes, request), rng = random.new(seed)
  options.append(request.eras.map(era => "anywhere@{era.label}:Den {era.label}"))
  rng.shuffle(edit options)
  expect_each_era_to_know_its_places(request, options)
}

test "dated places of every kind, given newest first, depend on no later era" {
  expect_each_era_to_know_its_places(samples.request([1200, 3600]), dated.reversed())
}

test "a later era that moves every gate moves no dated place" {
  expect_dated_places_to_stay(samples.request([1200, 3600]), dated, Era {
    label: "later",
    people: 8500,
  })
}

test "a later era that empties a dated place's house doesn't move it, or refuse it" {
  plague = Era { label: "later", people: each(1500, 100, 1) }
  expect_dated_places_to_stay(samples.request([1200, 3600]), dated, plague)

  grown = town.grow(samples.request([1200, 3600, plague.people]))
  [inn] = house(grown, read(["10@1:Inn"], grown.request)) else panic("it has a house")
  expect grown.empty.has(inn.address)
}

test "a place that can be anywhere picks among the houses that are lived in" {
  request = Brief { ..samples.request([300, 15]), seed: each(0..8) }
  grown = town.grow(request)
  housed = house(grown, read(["anywhere:A", "anywhere:B", "anywhere:C"], request))
  expect grown.empty.size == 57 and housed.all(place => not grown.empty.has(place.address))
}

test "the seed picks a house for a place that can be anywhere" {
  picks = List.filled_by(8, seed => {
    request = Brief { ..samples.request([300]), seed }
    house(town.grow(request), read(["anywhere:Den"], request))[0].address
  })

  expect Set.of(picks).size >= 4
}
