// Draws the churches and the squares.
import markup
import math { tau }
import ../churches { Church }
import ../geometry { Point, contains, distance, heading, side }
import ../town { Town, market_bank }
import ./gardens
import ./paving
import ./pen { number }

// The church is drawn within a radius of 20, with its tower at the west end.
pub const definitions: Html = """
  <g id="church" stroke="#2f2a26" stroke-width="0.5" stroke-linejoin="round">
  <path d="M-17-6H1V-11H10V-3H15a5 5 0 0 1 0 10H10V14H1V9H-17Z" fill="#3c4a2a" opacity="0.25" stroke="none"/>
  <path d="M-12-7.5H1V7.5H-12Z" fill="#a9aaa4"/>
  <path d="M-12-4.6H14a4.6 4.6 0 0 1 0 9.2H-12Z" fill="#8b8f90"/><path d="M-12-4.6H14V0H-12Z" fill="#d3d4cd"/>
  <path d="M0-12.5H8.4V-4.6L4.2 0 8.4 4.6V12.5H0V4.6L4.2 0 0-4.6Z" fill="#8b8f90"/>
  <path d="M0-12.5H4.2V12.5H0V4.6L4.2 0 0-4.6Z" fill="#d3d4cd"/>
  <path d="M14 0l3.3-3.3M14 0h4.6M14 0l3.3 3.3" fill="none"/>
  <path d="M-19-4.4h8.8v8.8H-19Z" fill="#6f7476"/><path d="M-19 4.4V-4.4h8.8Z" fill="#e2e2da"/><path d="M-19-4.4l8.8 8.8"/>
  </g>
  <g id="stall" stroke="#4a4036" stroke-width="0.25"><path d="M-2-1.3H2V1.3H-2Z" fill="#fbf6e6"/><path d="M-2-1.3h0.8v2.6H-2ZM-0.4-1.3h0.8v2.6h-0.8ZM1.2-1.3H2v2.6H1.2Z"/></g>
  """

pub fn churchyards(town: Town) -> Html {
  """
    <path d="{town.churches().map(church => pen.shape(church.yard)).join("")}" fill="#b3c489"/>
    """
}

// Yews stand round the church, wherever the yard has room.
fn church_with_yews(church: Church) -> Html {
  var yews = List<Html>()
  for step in 0..14 {
    at = church.at + heading(F64(step) * 2.4).scale(church.radius + 2.0 + F64(step % 4) * 3.0)
    room = List.filled_by(church.yard.size, corner => side(church.yard, corner).distance_to(at))
    if contains(church.yard, at) and room.all(each => each > 6.5) {
      yews.push(gardens.tree(at, 2.6))
    }
  }

  """
    {yews}<use href="#church" transform="translate({pen.pair(church.at)})scale({number(church.radius / 20.0, 2)})"/>

    """
}

pub const awnings: List<Text> = ["#b8432f", "#3f6d93", "#5d8a4c", "#c9912f"]

// Each square has a well, and the market has a ring of stalls too.
fn square(corners: [Point], middle: Point, is_market: Bool) -> Html {
  radius = corners.map(corner => distance(middle, corner)).min() else panic("a square has corners")
  var stalls = List<Html>()
  for step in 0..if is_market { 12 } else { 0 } {
    if step % 4 == 3 { continue }
    angle = tau * F64(step) / 12.0
    at = middle + heading(angle).scale(0.68 * radius)
    stalls.push("""
      <use href="#stall" fill="{awnings[step * 3 / 2 % awnings.size]}" transform="translate({pen.pair(at)})rotate({number(angle.to_degrees() + 90.0)})"/>

      """)
  }

  """
    <path class="{if is_market { "market" } else { "place" }}" d="{pen.shape(corners)}" fill="{paving.colour}"/>
    <circle cx="{number(middle.x)}" cy="{number(middle.y)}" r="2.2" fill="#9cbfc2" stroke="#5c5246" stroke-width="1.1"/>
    {stalls}
    """
}

pub fn all(town: Town) -> List<Html> {
  var drawn = town.churches().map(church => church_with_yews(church))
  for index, home in town.boroughs {
    if not home.square.is_empty() {
      is_market = index == market_bank
      drawn.push(square(town.network.points(home.square), home.well(town.network), is_market))
    }
  }

  drawn
}
