// Draws each house by repeating one of its era's few roofs.
import markup
import ../brief
import ../geometry { point }
import ../occupancy
import ../plots { Plot, Roof }
import ../town { Town }
import ./pen { number }

// The colours of the sunny slope and the shaded one.
pub data Tiles { lit: Text, shaded: Text }

// Thatch, red tile, slate, and so on, with each unlike the one before.
const palette: List<Tiles> = [
  Tiles { lit: "#e3bd62", shaded: "#b58a38" },
  Tiles { lit: "#d9734e", shaded: "#a4472f" },
  Tiles { lit: "#8c9fb3", shaded: "#5b6d84" },
  Tiles { lit: "#b98a9c", shaded: "#875a70" },
  Tiles { lit: "#7fae9b", shaded: "#4f7d6e" },
  Tiles { lit: "#eba76c", shaded: "#c27838" },
  Tiles { lit: "#9a8671", shaded: "#675443" },
  Tiles { lit: "#d8d2c0", shaded: "#a09a88" },
  Tiles { lit: "#6479b8", shaded: "#3e4e87" },
  Tiles { lit: "#b04f5e", shaded: "#7c2d3d" },
  Tiles { lit: "#a8d4e2", shaded: "#70a3b8" },
  Tiles { lit: "#8d64a0", shaded: "#5f3f72" },
  Tiles { lit: "#a39f45", shaded: "#726f28" },
  Tiles { lit: "#3f8794", shaded: "#245a66" },
  Tiles { lit: "#f2b9b6", shaded: "#c98886" },
  Tiles { lit: "#62636a", shaded: "#3c3d45" },
]

// An era that built nothing has no colours, and doesn't use any up.
pub fn tiles(town: Town, era: Size) -> Tiles? {
  if town.houses[era].is_empty() { return none }
  palette[town.houses[..era].count(built => not built.is_empty())]
}

// No two eras that built have the same colour on either slope.
pub proof fn eras_look_different(town: Town, early: Size, late: Size) {
  require town.houses.count(built => not built.is_empty()) <= brief.most_building_eras
  require early < late < town.houses.size
  require not town.houses[early].is_empty(), not town.houses[late].is_empty()

  claim tiles(town, early) is some(first)
    and tiles(town, late) is some(second)
    and first.lit != second.lit
    and first.shaded != second.shaded
}

// Each is drawn 6 wide and 10 deep, with its door at the origin and the sun on its left.
pub table Style | lit: Str                 | ridges: Str {
  gabled        | "M-3 0H0V10H-3Z"         | "M0 0V10"
  hipped        | "M-3 0L0 2.4V7.6L-3 10Z" | "M-3 0L0 2.4 3 0M0 2.4V7.6M-3 10L0 7.6 3 10"
  chimneyed     | "M-3 0H0V10H-3Z"         | "M0 0V10M0.9 6.4h1v1h-1Z"
  winged        | "M-3 0H3V2.2H0V10H-3Z"   | "M-3 2.2H3M0 2.2V10M-3 4.6L0 2.2 3 4.6"
}

fn id_ending(is_empty: Bool) -> Literal {
  if is_empty { "-empty" } else { "" }
}

// An era has derelict roofs only if one of its houses is empty.
pub fn definitions(town: Town, era: Size, colours: Tiles) -> List<Html> {
  whole = Style.all.map(style => definition(era, style, colours, is_empty: false))
  if not town.empty.any(address => address.era == era) { return whole }
  whole + Style.all.map(style => definition(era, style, colours, is_empty: true))
}

fn definition(era: Size, style: Style, colours: Tiles, is_empty: Bool) -> Html {
  shape = if is_empty { derelict(style, colours) } else { drawing(style, colours) }
  """
    <g id="roof-{era + 1}-{Int(style)}{id_ending(is_empty)}">{shape}</g>

    """
}

pub fn drawing(style: Style, colours: Tiles) -> Html {
  """
    <path d="M-3 0H3V10H-3Z" fill="{colours.shaded}"/><path d="{style.lit}" fill="{colours.lit}"/><path d="M-3 0H3V10H-3Z{style.ridges}" fill="none" stroke="#3a2a20" stroke-width="0.32" stroke-linejoin="round"/>
    """
}

// They take about a quarter of the roof. Any more would hide its era's colours from a distance.
const holes: Text =
  "M-2.2 1.5 -1 1.8 -0.3 1.1 0.4 2.2 1.1 3.2 0.2 3.7 -0.1 4.8 -1.1 4.2 -2 4.5 -1.8 3.3 -2.4 2.6Z"
    + "M1.1 5.6 2.3 5.4 2 6.6 2.5 7.6 1.9 8.9 0.8 8.4 -0.3 8.9 -0.8 7.8 0 7.2 0 6.2Z"

pub fn derelict(style: Style, colours: Tiles) -> Html {
  """
    {drawing(style, colours)}<path class="holes" d="{holes}" fill="#17110d"/>
    """
}

// The sun is in the north-west, so a roof is mirrored if its other side faces that way.
fn placement(roof: Roof) -> Text {
  across = roof.inward.perpendicular()
  shade = if across.dot(point(1.0, 1.0)) > 0.0 { across } else { -across }
  x = shade.scale(roof.width / 6.0)
  y = roof.inward.scale(roof.depth / 10.0)
  numbers = [x.x, x.y, y.x, y.y, roof.door.x, roof.door.y]
  "matrix({numbers.map(value => number(value, 3)).join(" ")})"
}

// A winged roof is half as common as each of the others.
const style_mix: List<Style> = [:gabled, :hipped, :chimneyed, :winged, :gabled, :hipped, :chimneyed]

// A roof's width is random, so its bits serve as dice, and a house keeps its style in later eras.
fn style_of(roof: Roof) -> Style { style_mix[Int(roof.width.bits() % u64(style_mix.size))] }

fn roof(era: Size, plot: Plot, is_empty: Bool) -> Html {
  style = style_of(plot.roof)
  """
    <use href="#roof-{era + 1}-{Int(style)}{id_ending(is_empty)}" transform="{placement(plot.roof)}"/>

    """
}

pub fn of_era(town: Town, era: Size) -> List<Html> {
  claim result.size == town.houses[era].size

  occupancy.built_in(town, era)
    .map(address => roof(era, address.plot(town), address.is_empty(town)))
}

// In metres. It's about four times as wide as any other roof's.
pub const outline_width = 1.2

// Draws a bold line round each of the host's own places, and leaves its colours showing.
pub fn outlines(places: [Roof]) -> List<Html> {
  places.map(place => """
    <path class="outline" d="{pen.shape(place.corners())}" fill="none" stroke="#1f1813" stroke-width="{number(outline_width)}" stroke-linejoin="round"/>

    """)
}
