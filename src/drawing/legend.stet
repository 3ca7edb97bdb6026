// Draws the panel beside the map: the title, the chronicle, the key, a compass and a scale. It's
// measured in pixels from its own top left corner.
import markup
import ../chronicle { Chapter }
import ../town { Town }
import ./gardens { weeds }
import ./landmarks
import ./lettering { ink, size_to_fit }
import ./masonry { dark_stone, stone }
import ./paving
import ./pen { number }
import ./ring_roads { footings }
import ./roofs

pub const width = 400.0

const title_height = 190.0
const chapter_height = 112.0

// These are how far the compass, the scale and the panel's foot are below the key's last line.
const compass_drop = 152.0
const scale_drop = 262.0
const foot_drop = 312.0

// A line is `gap` below the one before, or below the rule that's above the key.
table KeyLine   | gap: Int | caption: Str {
  standing_wall | 38       | "Standing wall and tower"
  old_wall      | 38       | "Old wall, now a ring road"
  church        | 42       | "Church"
  market        | 40       | "Market square"
  empty_house   | 40       | "Empty house"
}

fn KeyLine.is_on_the_map(self, town: Town) -> Bool {
  match self {
    :standing_wall | :church | :market => true
    :old_wall => town.boroughs.any(home => not home.old_walls().is_empty())
    :empty_house => not town.empty.is_empty()
  }
}

// `top` is the blank space above the key's rule.
type Key { top: Int, lines: List<KeyLine> }

// The panel has room for an old wall's line even without one, and then that room is above the key.
fn Key.new(town: Town) -> Key {
  lines = KeyLine.all.filter(line => line.is_on_the_map(town))
  Key { top: if lines.has(:old_wall) { 0 } else { KeyLine.old_wall.gap }, lines }
}

// Returns how far down the last line is.
fn Key.bottom(self) -> F64 { F64(@top + @lines.sum(line => line.gap)) }

pub fn least_height(town: Town) -> F64 {
  title_height + chapter_height * F64(town.houses.size) + Key(town).bottom() + foot_drop
}

fn title(name: Str) -> Html {
  """
    <g text-anchor="middle">
    <text x="200" y="44" font-size="17" letter-spacing="5">A PLAN OF</text>
    <text x="200" y="106" font-size="{number(size_to_fit(name, width - 20.0, 56.0), 2)}">{name}</text>
    </g>
    <path d="M40 142H182M218 142H360M200 135l9 7-9 7-9-7Z" stroke="{ink}"/>
    """
}

fn chapter(era: Size, told: Chapter, tiles: roofs.Tiles?) -> Html {
  swatch: Html = if tiles is some(colours) {
    """
      <g transform="translate(32 0)scale(4.4)">{roofs.drawing(:hipped, colours)}</g>
      """
  } else {
    ""
  }

  people = "{told.people.with_commas()} {if told.people == 1 { "person" } else { "people" }}"
  """
    <g transform="translate(0 {number(title_height + chapter_height * F64(era))})">{swatch}
    <text x="66" y="18" font-size="{number(size_to_fit(told.label, 180.0, 27.0), 2)}" font-weight="bold">{told.label}</text>
    <text x="385" y="18" font-size="18" text-anchor="end">{people}</text>
    <text x="66" y="45" font-size="18" font-style="italic">{told.event}</text>
    <text id="totals-{era + 1}" x="66" y="69" font-size="18">{told.totals()}</text>
    </g>

    """
}

// An empty house could be of any era, so the key's has no era's colours.
const plain_tiles = roofs.Tiles { lit: "#f4ecd6", shaded: "#d6c9a8" }

// Draws the symbol with its middle at this height.
fn KeyLine.symbol(self, y: Int) -> Html {
  match self {
    :standing_wall => """
      <path d="M14 {y}H76" stroke="{dark_stone}" stroke-width="7"/><path d="M14 {y}H76" stroke="{stone}" stroke-width="2.6" stroke-dasharray="4 1.6"/><circle cx="45" cy="{y}" r="7" fill="{stone}" stroke="{dark_stone}" stroke-width="2"/>

      """
    :old_wall => """
      <path d="M14 {y}H76" stroke="{paving.edge_colour}" stroke-width="19"/><path d="M14 {y}H76" stroke="{paving.colour}" stroke-width="17"/><path d="M14 {y - 6}H76" stroke="{footings}" stroke-width="2" stroke-dasharray="5 3"/>
      <use href="#tree" transform="translate(28 {y + 5})scale(3.6)"/><use href="#tree" transform="translate(45 {y + 5})scale(3.6)"/><use href="#tree" transform="translate(62 {y + 5})scale(3.6)"/>

      """
    :church => """
      <use href="#church" transform="translate(45 {y})scale(1.3)"/>
      """
    :market => """
      <use href="#stall" fill="{landmarks.awnings[0]}" transform="translate(45 {y})scale(6)"/>
      """
    :empty_house => """
      <path d="M24 {y - 18}H66V{y + 18}H24Z" fill="{weeds}"/><g transform="translate(45 {y - 15})scale(3)">{roofs.derelict(:gabled, plain_tiles)}</g>
      """
  }
}

fn Key.draw(self) -> Html {
  var drawn = List<Html>(), y = @top
  for line in @lines {
    y += line.gap
    drawn.push("""
      {line.symbol(y)}<text x="94" y="{y + 6}">{line.caption}</text>

      """)
  }

  """
    <path d="M40 {@top}H360" stroke="{ink}"/>
    <g font-size="18">
    {drawn}</g>
    """
}

fn compass() -> Html {
  var points = List<Html>()
  for step in [1, 3, 5, 7, 0, 2, 4, 6] {
    length = if step % 2 == 0 { 66 } else { 42 }
    points.push("""
      <g transform="rotate({step * 45})"><path d="M0 0L-9-9 0-{length}Z" fill="#fbf6e6"/><path d="M0 0L9-9 0-{length}Z"/></g>
      """)
  }

  """
    <g stroke="{ink}" stroke-linejoin="round"><circle r="50" fill="none"/><circle r="46" fill="none" stroke-width="0.5"/>{points}</g>
    <text y="-74" font-size="22" text-anchor="middle">N</text>
    """
}

// Returns the longest round number of metres that fits in this many.
fn round_length(most: F64) -> Int {
  var length = 1, power = 1
  loop {
    for digit in [1, 2, 5] {
      if F64(digit * power) > most { return length }
      length = digit * power
    }

    power *= 10
  }
}

fn scale_bar(pixels_per_metre: F64) -> Html {
  metres = round_length(340.0 / pixels_per_metre)
  half = F64(metres) * pixels_per_metre / 2.0
  quarter = number(half / 2.0)
  """
    <path d="M{number(-half)} 0H{number(half)}v7H{number(-half)}Z" fill="#fbf6e6" stroke="{ink}"/>
    <path d="M{number(-half)} 0h{quarter}v7h-{quarter}ZM0 0h{quarter}v7H0Z"/>
    <text y="30" font-size="17" text-anchor="middle">{metres.with_commas()} metres</text>
    """
}

pub fn draw(town: Town, height: F64, pixels_per_metre: F64) -> Html {
  var chapters = List<Html>()
  for era, told in chronicle.chapters(town) {
    chapters.push(chapter(era, told, roofs.tiles(town, era)))
  }

  key = Key(town)
  """
    <g fill="{ink}">
    {title(town.request.name)}
    {chapters}<g transform="translate(0 {number(height - (key.bottom() + foot_drop))})">
    {key.draw()}
    <g transform="translate(200 {number(key.bottom() + compass_drop)})">{compass()}</g>
    <g transform="translate(200 {number(key.bottom() + scale_drop)})">{scale_bar(pixels_per_metre)}</g>
    </g>
    </g>
    """
}

expect round_length(499.0) == 200 and round_length(500.0) == 500
