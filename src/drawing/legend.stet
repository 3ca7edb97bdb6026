// Draws the panel beside the map: the title, the chronicle, the key, a compass and a scale. It's
// measured in pixels from its own top left corner.
import markup
import ../chronicle { Chapter }
import ../town { Town }
import ./gardens { weeds }
import ./lettering { ink, size_to_fit }
import ./masonry { dark_stone, stone }
import ./paving
import ./pen { number }
import ./ring_roads { footings }
import ./roofs

pub const width = 400.0

const title_height = 190.0
const chapter_height = 112.0

// This includes the compass and the scale. A line for empty houses makes it taller.
fn key_height(town: Town) -> F64 {
  if town.empty.is_empty() { 470.0 } else { 510.0 }
}

pub fn least_height(town: Town) -> F64 {
  title_height + chapter_height * F64(town.houses.size) + key_height(town)
}

fn title(name: Str) -> Html {
  """
    <g text-anchor="middle">
    <text x="200" y="44" font-size="17" letter-spacing="5">A PLAN OF</text>
    <text x="200" y="106" font-size="{number(size_to_fit(name, width - 20.0, 56.0), 2)}">{name}</text>
    </g>
    <path d="M40 142H182M218 142H360M200 135l9 7-9 7-9-7Z" stroke="{ink}"/>
    """
}

fn chapter(era: Size, told: Chapter, tiles: roofs.Tiles?) -> Html {
  swatch: Html = if tiles is some(colours) {
    """
      <g transform="translate(32 0)scale(4.4)">{roofs.drawing(:hipped, colours)}</g>
      """
  } else {
    ""
  }

  people = "{told.people.with_commas()} {if told.people == 1 { "person" } else { "people" }}"
  """
    <g transform="translate(0 {number(title_height + chapter_height * F64(era))})">{swatch}
    <text x="66" y="18" font-size="{number(size_to_fit(told.label, 180.0, 27.0), 2)}" font-weight="bold">{told.label}</text>
    <text x="385" y="18" font-size="18" text-anchor="end">{people}</text>
    <text x="66" y="45" font-size="18" font-style="italic">{told.event}</text>
    <text id="totals-{era + 1}" x="66" y="69" font-size="18">{told.totals()}</text>
    </g>

    """
}

fn old_wall_line() -> Html {
  """
    <path d="M14 76H76" stroke="#9a8866" stroke-width="19"/><path d="M14 76H76" stroke="{paving.colour}" stroke-width="17"/><path d="M14 70H76" stroke="{footings}" stroke-width="2" stroke-dasharray="5 3"/>
    <use href="#tree" transform="translate(28 81)scale(3.6)"/><use href="#tree" transform="translate(45 81)scale(3.6)"/><use href="#tree" transform="translate(62 81)scale(3.6)"/>
    <text x="94" y="82">Old wall, now a ring road</text>

    """
}

// The house could be of any era, so it has no era's colours.
fn empty_house_line() -> Html {
  plain = roofs.Tiles { lit: "#f4ecd6", shaded: "#d6c9a8" }
  """
    <path d="M24 180H66V216H24Z" fill="{weeds}"/><g transform="translate(45 183)scale(3)">{roofs.derelict(:gabled, plain)}</g><text x="94" y="204">Empty house</text>

    """
}

// With no old wall, what's above that line moves down to close the gap.
fn key(has_old_wall: Bool, has_empty_house: Bool) -> Html {
  empty_house: Html = if has_empty_house { empty_house_line() } else { "" }
  (top, old_wall): (Int, Html) = if has_old_wall { (0, old_wall_line()) } else { (38, "") }
  """
    <path d="M40 {top}H360" stroke="{ink}"/>
    <g font-size="18">
    <path d="M14 {top + 38}H76" stroke="{dark_stone}" stroke-width="7"/><path d="M14 {top + 38}H76" stroke="{stone}" stroke-width="2.6" stroke-dasharray="4 1.6"/><circle cx="45" cy="{top + 38}" r="7" fill="{stone}" stroke="{dark_stone}" stroke-width="2"/>
    <text x="94" y="{top + 44}">Standing wall and tower</text>
    {old_wall}<use href="#church" transform="translate(45 118)scale(1.3)"/><text x="94" y="124">Church</text>
    <use href="#stall" fill="#b8432f" transform="translate(45 158)scale(6)"/><text x="94" y="164">Market square</text>
    {empty_house}</g>
    """
}

fn compass() -> Html {
  var points = List<Html>()
  for step in [1, 3, 5, 7, 0, 2, 4, 6] {
    length = if step % 2 == 0 { 66 } else { 42 }
    points.push("""
      <g transform="rotate({step * 45})"><path d="M0 0L-9-9 0-{length}Z" fill="#fbf6e6"/><path d="M0 0L9-9 0-{length}Z"/></g>
      """)
  }

  """
    <g stroke="{ink}" stroke-linejoin="round"><circle r="50" fill="none"/><circle r="46" fill="none" stroke-width="0.5"/>{points}</g>
    <text y="-74" font-size="22" text-anchor="middle">N</text>
    """
}

// Returns the longest round number of metres that fits in this many.
fn round_length(most: F64) -> Int {
  var length = 1, power = 1
  loop {
    for digit in [1, 2, 5] {
      if F64(digit * power) > most { return length }
      length = digit * power
    }

    power *= 10
  }
}

fn scale_bar(pixels_per_metre: F64) -> Html {
  metres = round_length(340.0 / pixels_per_metre)
  half = F64(metres) * pixels_per_metre / 2.0
  quarter = number(half / 2.0)
  """
    <path d="M{number(-half)} 0H{number(half)}v7H{number(-half)}Z" fill="#fbf6e6" stroke="{ink}"/>
    <path d="M{number(-half)} 0h{quarter}v7h-{quarter}ZM0 0h{quarter}v7H0Z"/>
    <text y="30" font-size="17" text-anchor="middle">{metres.with_commas()} metres</text>
    """
}

pub fn draw(town: Town, height: F64, pixels_per_metre: F64) -> Html {
  var chapters = List<Html>()
  for era, told in chronicle.chapters(town) {
    chapters.push(chapter(era, told, roofs.tiles(town, era)))
  }

  bottom = key_height(town)
  """
    <g fill="{ink}">
    {title(town.request.name)}
    {chapters}<g transform="translate(0 {number(height - bottom)})">
    {key(town.boroughs.any(home => not home.old_walls().is_empty()), not town.empty.is_empty())}
    <g transform="translate(200 {number(bottom - 160.0)})">{compass()}</g>
    <g transform="translate(200 {number(bottom - 50.0)})">{scale_bar(pixels_per_metre)}</g>
    </g>
    </g>
    """
}

expect round_length(499.0) == 200 and round_length(500.0) == 500
