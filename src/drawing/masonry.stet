// Draws the walls.
import markup
import ../geometry { Point }
import ../town { Town }
import ../walls { Gate, Rampart }
import ./paving
import ./pen { number }

pub const stone = "#b9b0a0"
pub const dark_stone = "#3d342c"

fn tower(at: Point, radius: F64) -> Html {
  """
    <circle cx="{number(at.x)}" cy="{number(at.y)}" r="{number(radius)}"/>
    """
}

// Two towers, with the street open between them.
fn gatehouse(gate: Gate) -> Html {
  along = gate.outward.perpendicular()
  var towers = ""
  for hand in [-1.0, 1.0] {
    corners = [(3.0, -2.5), (8.5, -2.5), (8.5, 4.5), (3.0, 4.5)]
    towers.add(
      pen.shape(corners.map(((x, y)) => gate.at + along.scale(hand * x) + gate.outward.scale(y)))
    )
  }

  passage = pen.line([gate.at - gate.outward.scale(2.5), gate.at + gate.outward.scale(2.5)])
  """
    <path class="gate" d="{passage}" stroke="{paving.colour}" stroke-width="6"/><path d="{towers}"/>

    """
}

fn standing_wall(wall: Rampart) -> Html {
  land = pen.line(wall.land_side())
  """
    <g fill="none" stroke="{dark_stone}" stroke-linejoin="round">
    <path class="wall" d="{pen.line(wall.river_side())}" stroke-width="2.2"/>
    <path class="wall" d="{land}" stroke-width="4.2"/>
    <path d="{land}" stroke="{stone}" stroke-width="1.6" stroke-dasharray="2.4 1"/>
    </g>
    <g fill="{stone}" stroke="{dark_stone}" stroke-width="1.3">
    {wall.towers.map(at => tower(at, 4.2))}
    {wall.gates.map(gate => gatehouse(gate))}
    </g>

    """
}

pub fn standing_walls(town: Town) -> List<Html> {
  town.standing_walls().map(wall => standing_wall(wall))
}
