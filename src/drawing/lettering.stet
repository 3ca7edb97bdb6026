// Measures text, and sets it along a line.
import markup
import unicode
import ../geometry { Point, Segment, angle_of, distance, heading }
import ./pen { number }

pub const ink = "#3d342c"

// Returns a generous width for a character, as a share of the font's size. The viewer chooses the
// font, so it can't be exact.
fn letter_width(letter: Char) -> F64 {
  match letter {
    'M' | 'W' | '%' | '&' | '@' => 1.0
    'm' | 'w' => 0.84
    'A'..='Z' | '+' | '<' | '=' | '>' | '^' => 0.78
    ' '..='~' => 0.56
    else => if unicode.char_width(letter) == 2 {
      1.25
    } else if unicode.is_lower(letter) {
      0.7
    } else {
      1.0
    }
  }
}

pub fn width_of(text: Str, size: F64) -> F64 {
  size * text.char_list().sum(letter => letter_width(letter))
}

// Returns a font size, up to `largest`, at which the text is no longer than `room`. It's rounded
// down to the places that it will be printed to.
pub fn size_to_fit(text: Str, room: F64, largest: F64, places: Int = 2) -> F64 {
  if width_of(text, largest) <= room { return largest }
  steps = F64(10.pow(places))
  (steps * room / width_of(text, 1.0)).floor() / steps
}

// Returns the size in metres that makes 11 pixels. It allows for the rounding of the size and of
// the map's scale.
pub fn legible_size(pixels_per_metre: F64) -> F64 { 11.0 / pixels_per_metre + 0.01 }

// A name with no room is tried again at this share of its size, down to the least that's printed.
pub const shrinkage = 0.93
const least_size = 0.01

pub fn sizes_from(largest: F64) -> List<F64> {
  var sizes = List<F64>(), size = largest
  while size >= least_size {
    sizes.push(size)
    size *= shrinkage
  }

  sizes
}

// The text is moved off its line by `offset` metres, and by `rise` as a share of its size. That's
// to the line's left, or to its right if they're negative.
pub data Caption {
  text: Text,
  second_row: Text? = none,
  size: F64,
  rise: F64 = 0.0,
  offset: F64 = 0.0,
  colour: Text = ink,
}

// Returns the caption broken at the space that's nearest to its middle, if it has one.
pub fn Caption.in_two_rows(self) -> Caption? {
  words = @text.words().list()
  if words.size < 2 { return none }
  widths = words.map(word => width_of("{word} ", 1.0))
  var cut = 1, excess = widths[1..].sum() - widths[0]
  while excess > widths[cut] {
    excess -= 2.0 * widths[cut]
    cut += 1
  }

  Caption { ..self, text: words[..cut].join(" "), second_row: words[cut..].join(" ") }
}

fn Caption.width(self) -> F64 {
  max(width_of(@text, @size), width_of(@second_row else "", @size))
}

// Returns the caption at a smaller size, if it's longer than the line is from end to end.
pub fn Caption.shrunk_to_fit(self, line: [Point]) -> Caption {
  require @second_row is none

  Caption { ..self, size: size_to_fit(@text, distance(line[0], line[line.size - 1]), @size) }
}

// Returns as much of the line's far end as the caption needs, or all of a line that's too short.
pub fn Caption.last_stretch_of(self, line: [Point]) -> List<Point> {
  room = @width()
  var stretch = line.last_items(2)
  while stretch.size < line.size and distance(stretch[0], stretch[stretch.size - 1]) < room {
    stretch = line.last_items(stretch.size + 1)
  }

  copy stretch
}

// Returns how far the last row is below the first.
pub fn Caption.drop(self) -> F64 {
  if @second_row is none { 0.0 } else { 1.15 * @size }
}

pub fn Caption.on_the_other_side(self) -> Caption {
  Caption { ..self, rise: -@rise, offset: -@offset }
}

pub fn Caption.on_the_line(self) -> Caption { Caption { ..self, rise: 0.0, offset: 0.0 } }

// A straight label follows a bend best if it's aimed along this share of its own length.
const aimed_share = 0.7

// A caption in its place. It's turned by `angle` about `middle`, and then moved down to `baseline`.
pub type Label { caption: Caption, middle: Point, angle: F64, baseline: F64 }

pub fn Label.size(self) -> F64 { @caption.size }

// Sets the caption along the middle of the line, at the size that it has.
pub fn Label.new(line: [Point], caption: Caption) -> Label {
  require line.size >= 2

  span = aimed_share * caption.width()
  var under = line
  while under.size > 3 and distance(under[1], under[under.size - 2]) > span {
    under = under[1..under.size - 1]
  }

  Label.over(under, caption)
}

// Sets the captions at each `step` along the line, from its last point back to its first. They
// differ only in how far they're moved off it. A bend that they couldn't follow is passed over.
pub fn all_along(line: [Point], step: F64, captions: [Caption]) -> List<Label> {
  points = geometry.paced(line, step)
  span = aimed_share * captions[0].width()
  count = 1 + ((span / step).to_int() else panic("a width is finite"))
  var labels = List<Label>()
  for last in reverse count..points.size {
    under = points[last - count..=last]
    bend = Segment { from: under[0], to: under[count] }.distance_to(under[count / 2])
    if bend > 2.0 * (captions[0].size + step) { continue }
    for caption in captions { labels.push(Label.over(under, caption)) }
  }

  labels
}

// The text runs whichever way keeps it upright. It's straight, since some viewers can't draw it on
// a curve.
fn Label.over(under: [Point], caption: Caption) -> Label {
  size = caption.size
  ahead = under[under.size - 1] - under[0]
  reading = if ahead.x < 0.0 { -1.0 } else { 1.0 }
  middle = under[0]
    .mix(under[under.size - 1], 0.5)
    .mix(under[under.size / 2].mix(under[(under.size - 1) / 2], 0.5), 0.5)
  Label {
    caption,
    middle,
    angle: angle_of(ahead.scale(reading)),
    baseline: 0.3 * size - caption.drop() / 2.0 - reading * (caption.rise * size + caption.offset),
  }
}

// The label stays in its place, and may overhang the ends of its line.
pub fn Label.at_least(self, size: F64) -> Label {
  if @size() >= size { return self }
  Label { ..self, caption: Caption { ..@caption, size }, baseline: @baseline * size / @size() }
}

// Returns the box that the letters fill, running clockwise. It allows for rounding.
pub fn Label.box(self) -> List<Point> {
  half = @caption.width() / 2.0 + 0.2
  top = @baseline - 0.7 * @size() - 0.2
  bottom = @baseline + @caption.drop() + 0.2 * @size() + 0.2
  ahead = heading(@angle)
  corners: List<(F64, F64)> = [(-half, top), (half, top), (half, bottom), (-half, bottom)]
  corners.map(((x, y)) => @middle + ahead.scale(x) + ahead.perpendicular().scale(y))
}

fn Label.row(self, text: Str, baseline: F64) -> Html {
  """
    <text transform="translate({pen.pair(@middle)})rotate({number(@angle.to_degrees())})" y="{number(baseline)}" font-size="{number(@size(), 2)}" font-style="italic" fill="{@caption.colour}" text-anchor="middle">{text}</text>

    """
}

pub fn Label.draw(self) -> Html {
  first = @row(@caption.text, @baseline)
  second = @caption.second_row else return first
  "{first}{@row(second, @baseline + @caption.drop())}"
}
