// Measures text, and sets it along a line.
import markup
import unicode
import ../geometry { Point, angle_of, distance, heading }
import ./pen { number }

pub const ink = "#3d342c"

// Returns a generous width for a character, as a share of the font's size. The viewer chooses the
// font, so it can't be exact.
fn letter_width(letter: Char) -> F64 {
  match letter {
    'M' | 'W' | '%' | '&' | '@' => 1.0
    'm' | 'w' => 0.84
    'A'..='Z' | '+' | '<' | '=' | '>' | '^' => 0.78
    ' '..='~' => 0.56
    else => if unicode.char_width(letter) == 2 {
      1.25
    } else if unicode.is_lower(letter) {
      0.7
    } else {
      1.0
    }
  }
}

pub fn width_of(text: Str, size: F64) -> F64 {
  size * text.char_list().sum(letter => letter_width(letter))
}

// Returns a font size, up to `largest`, at which the text is no longer than `room`. It's rounded
// down to the places that it will be printed to.
pub fn size_to_fit(text: Str, room: F64, largest: F64, places: Int = 2) -> F64 {
  if width_of(text, largest) <= room { return largest }
  steps = F64(10.pow(places))
  (steps * room / width_of(text, 1.0)).floor() / steps
}

// The text is moved off its line by `offset` metres, and by `rise` as a share of its size. That's
// to the line's left, or to its right if they're negative.
pub data Caption { text: Text, size: F64, rise: F64 = 0.0, offset: F64 = 0.0, colour: Text = ink }

pub fn Caption.on_the_other_side(self) -> Caption {
  Caption { ..self, rise: -@rise, offset: -@offset }
}

// A straight label follows a bend best if it's aimed along this share of its own length.
const aimed_share = 0.7

// A caption in its place. It's turned by `angle` about `middle`, and then moved down to `baseline`.
pub type Label {
  text: Text,
  pub readonly size: F64,
  colour: Text,
  middle: Point,
  angle: F64,
  baseline: F64,
}

// Sets the caption along the middle of the line, and smaller if it would be longer than that.
pub fn Label.new(line: [Point], caption: Caption) -> Label {
  require line.size >= 2

  size = size_to_fit(caption.text, distance(line[0], line[line.size - 1]), caption.size)
  span = aimed_share * width_of(caption.text, size)
  var under = line
  while under.size > 3 and distance(under[1], under[under.size - 2]) > span {
    under = under[1..under.size - 1]
  }

  Label.over(under, Caption { ..caption, size })
}

// Sets the captions at each `step` along the line, from its last point back to its first. They
// differ only in how far they're moved off it.
pub fn all_along(line: [Point], step: F64, captions: [Caption]) -> List<Label> {
  points = geometry.paced(line, step)
  span = aimed_share * width_of(captions[0].text, captions[0].size)
  count = 1 + ((span / step).to_int() else panic("a width is finite"))
  var labels = List<Label>()
  for last in reverse count..points.size {
    for caption in captions {
      labels.push(Label.over(points[last - count..=last], caption))
    }
  }

  labels
}

// The text runs whichever way keeps it upright. It's straight, since some viewers can't draw it on
// a curve.
fn Label.over(under: [Point], caption: Caption) -> Label {
  size = caption.size
  ahead = under[under.size - 1] - under[0]
  reading = if ahead.x < 0.0 { -1.0 } else { 1.0 }
  middle = under[0]
    .mix(under[under.size - 1], 0.5)
    .mix(under[under.size / 2].mix(under[(under.size - 1) / 2], 0.5), 0.5)
  Label {
    text: caption.text,
    size,
    colour: caption.colour,
    middle,
    angle: angle_of(ahead.scale(reading)),
    baseline: 0.3 * size - reading * (caption.rise * size + caption.offset),
  }
}

// The label stays in its place, and may overhang the ends of its line.
pub fn Label.at_least(self, size: F64) -> Label {
  if @size >= size { self } else { Label { ..self, size, baseline: @baseline * size / @size } }
}

// Returns the box that the letters fill, running clockwise. It allows for rounding.
pub fn Label.box(self) -> List<Point> {
  half = width_of(@text, @size) / 2.0 + 0.2
  (top, bottom) = (@baseline - 0.7 * @size - 0.2, @baseline + 0.2 * @size + 0.2)
  ahead = heading(@angle)
  corners: List<(F64, F64)> = [(-half, top), (half, top), (half, bottom), (-half, bottom)]
  corners.map(((x, y)) => @middle + ahead.scale(x) + ahead.perpendicular().scale(y))
}

pub fn Label.draw(self) -> Html {
  """
    <text transform="translate({pen.pair(@middle)})rotate({number(@angle.to_degrees())})" y="{number(@baseline)}" font-size="{number(@size, 2)}" font-style="italic" fill="{@colour}" text-anchor="middle">{@text}</text>

    """
}
