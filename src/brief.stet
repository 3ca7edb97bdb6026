// What the game host asks for: a river, some roads, and the population in each era.

// Degrees clockwise from north.
pub type Bearing = Int where 0 <= it < 360
pub type Population = Int where 1 <= it <= 1_000_000
pub type Household = Int where 1 <= it <= 100
pub type RiverWidth = Int where 5 <= it <= 200

pub data Era { label: Text, people: Population }
pub data Road { bearing: Bearing, destination: Text = "" }

// The sides of the map where the river comes in and where it leaves.
pub data Flow { source: Bearing, mouth: Bearing } where angle_between(source, mouth) >= 90

pub type Eras = List<Era> where it.size > 0, "give at least one"

pub type Roads = List<Road>
  where it.size > 0, "give at least one",
    are_apart(it), "no two can be within 10 degrees of each other"

// Each era that builds houses needs roof colours of its own.
pub const most_building_eras = 16

// The defaults are with the options, in main.stet.
pub data Brief {
  name: Text,
  flow: Flow,
  river_name: Text,
  river_width: RiverWidth,
  roads: Roads,
  eras: Eras,
  household: Household,
  seed: Int,
}

pub fn angle_between(a: Bearing, b: Bearing) -> Int { min((a - b).abs(), 360 - (a - b).abs()) }

// Roads that are any closer would be drawn on top of each other.
fn are_apart(roads: [Road]) -> Bool {
  for at, road in roads {
    if roads[..at].any(other => angle_between(road.bearing, other.bearing) < 10) { return false }
  }

  true
}

const compass_points: List<Text> = [
  "n", "nne", "ne", "ene", "e", "ese", "se", "sse", "s", "ssw", "sw", "wsw", "w", "wnw", "nw",
  "nnw",
]

// Reads a point of the compass, such as NE, or a whole number of degrees.
pub fn read_bearing(text: Str) -> Bearing? {
  word = text.lower_ascii()
  if compass_points.find(word) is some(point) { return Bearing.of(point * 45 / 2) }
  Bearing.of(try text.parse_digits(10))
}

// A name that was pasted may have line breaks. Each run of them becomes one space.
pub fn on_one_line(name: Str) -> Text {
  var line = "", was_break = false
  for letter in name.chars {
    is_break = letter is '\n' | '\r'
    if not is_break { line.push_char(letter) } else if not was_break { line.push(' ') }
    was_break = is_break
  }

  line
}

pub Era is Shown {
  fn text(self) -> Text { "{@label}:{@people}" }
}

pub Era is FromText {
  misfit = "has to be NAME:PEOPLE, such as 1250:4000, with 1 to 1000000 people"

  fn read(text: Str) -> Era? {
    (label, count) = text.cut_last(':')
    people = try Population.of(try (try count).parse_digits(10))
    if label.is_blank() { none } else { Era { label, people } }
  }
}

pub Road is Shown {
  fn text(self) -> Text { "{@bearing}:{@destination}" }
}

pub Road is FromText {
  misfit = "has to be a direction, such as NE or 45, or DIRECTION:PLACE"

  fn read(text: Str) -> Road? {
    (direction, destination) = text.cut(':')
    Road { bearing: try read_bearing(direction), destination: destination else "" }
  }
}

pub Flow is Shown {
  fn text(self) -> Text { "{@source}-{@mouth}" }
}

pub Flow is FromText {
  misfit = "has to be FROM-TO, such as NW-E, with the two at least 90 degrees apart"

  fn read(text: Str) -> Flow? {
    (first, second) = text.cut('-')
    source = try read_bearing(first)
    mouth = try read_bearing(try second)
    if angle_between(source, mouth) < 90 { none } else { Flow { source, mouth } }
  }
}
