// Puts the layers of the plan together.
import markup
import ../geometry { Bounds, point }
import ../river { River }
import ./pen { number }

const map_pixels = 1400.0

pub fn draw(title: Str, river: River) -> Text {
  frame = Bounds.around([point(0.0, 0.0)]).grown(400.0)
  page: Html = """
    <svg xmlns="http://www.w3.org/2000/svg" width="{number(map_pixels)}" height="{number(map_pixels)}" viewBox="{pen.pair(frame.low)} {pen.pair(frame.size())}">
    <title>{title}</title>
    {water(river)}
    </svg>

    """
  page.xml()
}

// Paler bands lie along the shores, as on an engraved map.
fn water(river: River) -> Html {
  """
    <path id="water" d="{pen.shape(river.outline())}" fill="#b4cfcb" stroke="#4d6f78" stroke-width="0.8"/>
    <path d="{pen.shape(river.outline(-2.0))}" fill="#9cbfc2"/>
    """
}
