// Draws the directory below the map. It's measured in pixels from its own top left corner.
import markup
import ../directory { Entry }
import ./lettering { ink, size_to_fit }
import ./pen { number }

const columns = 4
const heading_height = 84.0
const row_height = 30.0
const padding = 30.0

// With the usual two, the size of a very long name would be rounded down to nothing.
const size_places = 6

fn rows(listed: [Entry]) -> Int { listed.size.ceil_div(columns) }

pub fn height(listed: [Entry]) -> F64 { heading_height + row_height * F64(rows(listed)) + padding }

// The host's own places are in bold, as their roofs are.
fn line(entry: Entry, x: F64, y: F64, room: F64) -> Html {
  weight = if entry.subject.roof is none { "normal" } else { "bold" }
  size = size_to_fit(entry.line, room, 20.0, size_places)
  """
    <text class="entry" x="{number(x)}" y="{number(y)}" font-size="{number(size, size_places)}" font-weight="{weight}">{entry.line}</text>

    """
}

// The entries run down each column in turn.
pub fn draw(listed: [Entry], width: F64) -> Html {
  column_width = (width - padding) / F64(columns)
  var lines = List<Html>()
  for at, entry in listed {
    x = padding + column_width * F64(at / rows(listed))
    y = heading_height + row_height * F64(at % rows(listed) + 1)
    lines.push(line(entry, x, y, column_width - padding))
  }

  """
    <g fill="{ink}">
    <g transform="translate({number(width / 2.0)} 0)">
    <text y="46" font-size="22" letter-spacing="5" text-anchor="middle">DIRECTORY</text>
    <path d="M-160 68H-18M18 68H160M0 61l9 7-9 7-9-7Z" stroke="{ink}"/>
    </g>
    {lines}</g>
    """
}
