// Writes names along the river and the roads.
import markup
import unicode
import ../geometry { Point, angle_of, distance }
import ../town { Town }
import ./pen { number }

pub const ink = "#3d342c"

// Returns a generous width for a character, as a share of the font's size. The viewer chooses the
// font, so it can't be exact.
fn letter_width(letter: Char) -> F64 {
  match letter {
    'M' | 'W' | '%' | '&' | '@' => 1.0
    'm' | 'w' => 0.84
    'A'..='Z' | '+' | '<' | '=' | '>' | '^' => 0.78
    ' '..='~' => 0.56
    else => if unicode.char_width(letter) == 2 {
      1.25
    } else if unicode.is_lower(letter) {
      0.7
    } else {
      1.0
    }
  }
}

fn width_of(text: Str, size: F64) -> F64 {
  size * text.char_list().sum(letter => letter_width(letter))
}

// Returns a font size, up to `largest`, at which the text is no longer than `room`. A size is
// printed to two places, so it's rounded down to those.
pub fn size_to_fit(text: Str, room: F64, largest: F64) -> F64 {
  if width_of(text, largest) <= room { return largest }
  (100.0 * room / width_of(text, 1.0)).floor() / 100.0
}

// `rise` moves the text off its line, as a share of its size. That's always to the line's left, so
// the names of two roads that run side by side don't share the gap between them.
pub data Caption { text: Text, size: F64, rise: F64 = 0.0, colour: Text = ink }

// Sets the caption along the middle of the line, running whichever way keeps it upright. The text
// is straight, since some viewers can't draw it on a curve.
pub fn along(line: [Point], caption: Caption) -> Html {
  if line.size < 2 { return "" }
  size = size_to_fit(caption.text, distance(line[0], line[line.size - 1]), caption.size)
  var under = line
  while under.size > 3
      and distance(under[1], under[under.size - 2]) > 0.7 * width_of(caption.text, size) {
    under = under[1..under.size - 1]
  }

  ahead = under[under.size - 1] - under[0]
  reading = if ahead.x < 0.0 { -1.0 } else { 1.0 }
  angle = angle_of(ahead.scale(reading)).to_degrees()
  middle = under[0]
    .mix(under[under.size - 1], 0.5)
    .mix(under[under.size / 2].mix(under[(under.size - 1) / 2], 0.5), 0.5)
  """
    <text transform="translate({pen.pair(middle)})rotate({number(angle)})" y="{number(size * (0.3 - reading * caption.rise))}" font-size="{number(size, 2)}" font-style="italic" fill="{caption.colour}" text-anchor="middle">{caption.text}</text>

    """
}

// The name goes on the longer of the two stretches beyond the outermost bridges.
fn river_name(town: Town, size: F64) -> Html {
  near = town.boroughs[0]
  var longest = List<Point>()
  for hand, way in [near.bank.side.sign, -near.bank.side.sign] {
    bridge = near.quays[hand].find_last_where(node => near.landings.has(node))
      else panic("a quay starts at a bridge")
    var stretch = List<Point>()
    inside = town.frame().grown(-size)
    for station in bridge + 2..=town.river.reach {
      at = town.river.station(way * station).middle
      if not inside.has(at) { break }
      stretch.push(at)
    }

    if stretch.size > longest.size { longest = stretch }
  }

  // A narrow river has its name beside it.
  rise = if F64(town.request.river_width) < 1.2 * size { 1.2 } else { 0.0 }
  along(longest.last_items(longest.size * 2 / 3), Caption {
    text: town.request.river_name,
    size,
    rise,
    colour: "#2f5560",
  })
}

// Returns the outer part of a road, where it's furthest from the others, with room for its name.
fn far_stretch(road: [Point], room: F64) -> [Point] {
  var stretch = road.last_items(max(road.size / 2, 2))
  while stretch.size < road.size and distance(stretch[0], stretch[stretch.size - 1]) < room {
    stretch = road.last_items(stretch.size + 1)
  }

  stretch
}

pub fn names(town: Town) -> Html {
  size = town.frame().size().x / 66.0
  rise = 0.6 + 3.5 / size

  // A road may run along the edge of the map, with its name on the outside.
  inside = town.frame().grown(-(rise + 0.5) * size)
  var roads = List<Html>()
  for laid in town.country_roads {
    index = laid.road else continue
    destination = town.request.roads[index].destination
    if destination.is_blank() { continue }
    seen = town.network.points(laid.nodes).filter(at => inside.has(at))
    caption = Caption { text: "to {destination}", size, rise }

    // A long name is set a little smaller, rather than reach back to where the roads fork.
    forks = town.country_roads.count(
      other => other.road is not none and other.nodes[0] == laid.nodes[0]
    ) > 1
    room = width_of(caption.text, size) * (if forks { 0.7 } else { 1.0 })
    roads.push(along(far_stretch(seen, room), caption))
  }

  river: Html = if town.request.river_name.is_blank() { "" } else { river_name(town, 1.2 * size) }
  """
    <g stroke="#efe9cb" stroke-width="{number(size / 5.0)}" stroke-linejoin="round" paint-order="stroke">{roads}</g>
    {river}
    """
}
