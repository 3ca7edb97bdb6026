// Draws a numbered marker for each entry of the directory. They're measured in the page's pixels,
// so that they're the same size on any map.
import markup
import ../directory { Entry }
import ../geometry { Bounds, Point, Segment, direction }
import ../plots { Roof }
import ../walls { Rampart }
import ./lettering { Label }
import ./marker_layout { Obstacle, Scene, Target, marker_radius }
import ./pen { number }
import ./roofs

// Red keeps a line apart from the black outlines of the places that it runs between.
const red = "#9c0f1c"
const light = "#fffaf0"

// The map shows `land`, which is in metres, inside `border`, which is in pixels.
pub data View { land: Bounds, border: Bounds }

pub fn View.pixels_per_metre(self) -> F64 { @border.size().x / @land.size().x }

fn View.on_page(self, at: Point) -> Point {
  @border.low + (at - @land.low).scale(@pixels_per_metre())
}

fn View.target(self, at: Point, radius: F64) -> Target {
  Target { at: @on_page(at), radius: radius * @pixels_per_metre() }
}

fn View.obstacle(self, corners: [Point]) -> Obstacle { Obstacle(corners.map(at => @on_page(at))) }

// Returns the corners of a place's roof, with all of its outline.
fn outlined(roof: Roof) -> [Point; 4] {
  extra = roofs.outline_width
  door = roof.door - roof.inward.scale(extra / 2.0)
  Roof { ..roof, door, width: roof.width + extra, depth: roof.depth + extra }.corners()
}

// A pale edge lifts a line off the roofs. It stops short, so as not to hide what's marked.
fn pale_edge(line: Segment, target: Target) -> Text {
  pen.line([line.from, line.to + direction(line.to, line.from).scale(target.radius)])
}

fn leader(line: Segment, target: Target) -> Html {
  """
    <path class="leader" d="{pen.line([line.from, line.to])}"/><circle cx="{number(line.to.x)}" cy="{number(line.to.y)}" r="{number(min(0.22 * target.radius, 2.0), 2)}" stroke="none"/>

    """
}

// The host's own places are light on red, so that they stand out from the rest.
fn marker(entry: Entry, at: Point) -> Html {
  (disc, figures) = if entry.subject.roof is none { (light, red) } else { (red, light) }
  """
    <circle class="marker" cx="{number(at.x)}" cy="{number(at.y)}" r="{number(marker_radius - 0.6)}" fill="{disc}" stroke="{figures}" stroke-width="1.2"/><text x="{number(at.x)}" y="{number(at.y + 4.2)}" font-size="13" fill="{figures}">{entry.number}</text>

    """
}

pub fn draw(listed: [Entry], names: [Label], walls: [Rampart], view: View) -> Html {
  if listed.is_empty() { return "" }
  subjects = listed.map(entry => entry.subject)
  scene = Scene {
    map: view.border,
    names: names.map(name => view.obstacle(name.box())),
    roofs: subjects.filter_map(subject => view.obstacle(outlined(try subject.roof))),
    gates: walls
      .flat_map(wall => wall.gates)
      .map(gate => view.target(gate.at, directory.gate_radius)),
    targets: subjects.map(subject => view.target(subject.at, subject.radius)),
  }

  var edges = "", leaders = List<Html>(), discs = List<Html>()
  for at, line in scene.lay_out() {
    edges.add(pale_edge(line, scene.targets[at]))
    leaders.push(leader(line, scene.targets[at]))
    discs.push(marker(listed[at], line.from))
  }

  """

    <path d="{edges}" stroke="{light}" stroke-width="3" opacity="0.8"/>
    <g fill="{red}" stroke="{red}" stroke-width="1">
    {leaders}</g>
    <g font-weight="bold" text-anchor="middle">
    {discs}</g>
    """
}
