// Draws what's left of each old wall: an avenue, with the wall's footings along its outer edge.
import markup
import ../borough { Borough }
import ../geometry { Bounds, Point, Segment, gap_between }
import ../streets { Network }
import ../town { Town }
import ../walls { Wall }
import ./gardens
import ./lettering { Caption, Label }
import ./paving
import ./pen { number }

pub const footings = "#7d6a50"

// In a town of up to this many houses, a wall's name is set over the roofs, at a legible size.
const most_houses_for_large_names = 10_000

// A name on the paving is painted with its road, and so under the roofs.
type WallName = on_the_paving(Label) | over_the_roofs(Label)

// `street` and `stones` have a point for each node of the wall's ring. `stretches` are the places
// for its name, with the best first.
pub type RingRoad {
  wall: read Wall,
  street: List<Point>,
  stones: List<Point>,
  stretches: List<(Int, Int)>,
  caption: Caption,
  name: WallName,
}

// Returns the positions on the ring of the ends of each stretch with no gate. The long, straight
// ones come first.
fn name_stretches(wall: Wall, street: [Point]) -> List<(Int, Int)> {
  stops = (wall.gates + wall.towers).filter_map(node => wall.ring.find(node)).sorted()
  stretches = List.filled_by(stops.size - 1, at => (stops[at], stops[at + 1]))
  stretches.sorted_by(((from, to)) => {
    chord = Segment { from: street[from], to: street[to] }
    10.0 * street[from..=to].sum(at => chord.distance_to(at)) - chord.length()
  })
}

fn on_stretch(street: [Point], stretch: (Int, Int), caption: Caption) -> Label {
  line = street[stretch.0..=stretch.1]
  Label(line, caption.shrunk_to_fit(line))
}

fn RingRoad.new(town: Town, home: Borough, wall: Wall) -> RingRoad {
  street = town.network.points(wall.ring)
  stones = home.rampart(town.network, wall).line
  stretches = name_stretches(wall, street)
  text = "Wall of {town.request.eras[wall.era].label}"
  caption = Caption { text, size: 7.0, colour: "#5c4a35" }
  name = WallName.on_the_paving(on_stretch(street, stretches[0], caption))
  RingRoad { wall, street, stones, stretches, caption, name }
}

pub fn RingRoad.label(self) -> Label {
  match @name {
    :on_the_paving(label) | :over_the_roofs(label) => label
  }
}

// Returns the name, enlarged on the best stretch where it's then on the map and clear of the
// others.
fn RingRoad.enlarged(self, size: F64, frame: Bounds, others: [Label]) -> Label? {
  taken = others.map(label => label.box())
  choices = @stretches.map(stretch => on_stretch(@street, stretch, @caption).at_least(size))
  copy try choices.first_where(label => {
    box = label.box()
    box.all(corner => frame.has(corner)) and taken.all(other => gap_between(box, other) > 0.0)
  })
}

// Returns each old wall's ring road, with its name in place. A name that has no room to be enlarged
// stays small, but still goes over the roofs.
pub fn lay_out(town: Town, pixels_per_metre: F64, other_names: [Label]) -> List<RingRoad> {
  var rings = List<RingRoad>()
  for home in town.boroughs {
    for wall in home.old_walls() { rings.push(RingRoad(town, home, wall)) }
  }

  if town.houses.sum(built => built.size) > most_houses_for_large_names { return rings }

  (size, frame) = (lettering.legible_size(pixels_per_metre), town.frame())
  var labels = rings.map(ring => ring.label())
  for at, edit ring in rings {
    others = other_names + labels[..at] + labels[at + 1..]
    if ring.enlarged(size, frame, others) is some(large) { labels[at] = large }
    ring.name = :over_the_roofs(labels[at])
  }

  rings
}

// Bold type and a pale edge keep the name legible there.
pub fn RingRoad.draw_over_roofs(self) -> Html {
  :over_the_roofs(label) = @name else return ""
  """
    <g font-weight="bold" stroke="{paving.colour}" stroke-width="{number(0.4 * label.size())}" stroke-linejoin="round" paint-order="stroke">{label.draw()}</g>
    """
}

// The best stretch for the name has no trees or stumps, even if the name has moved.
pub fn RingRoad.draw(self, network: Network) -> Html {
  (first, last) = @stretches[0]
  var line = "", ornaments = List<Html>()
  for at in 1..@street.size - 1 {
    edge = @street[at].mix(@stones[at], 0.8)
    line.add("{if at == 1 { "M" } else { " " }}{pen.pair(edge)}")
    if network.is_junction(@wall.ring[at]) or first < at < last { continue }
    if @wall.towers.has(@wall.ring[at]) {
      stump = @street[at].mix(@stones[at], 0.55)
      ornaments.push("""
        <circle cx="{number(stump.x)}" cy="{number(stump.y)}" r="2.4" fill="#cfc5b0" stroke="{footings}" stroke-width="0.9"/>

        """)
    } else {
      ornaments.push(gardens.tree(@street[at].mix(@stones[at], -0.6), 1.9))
    }
  }

  name: Html = if @name is :on_the_paving(label) { label.draw() } else { "" }
  """
    <path class="old-wall" d="{line}" fill="none" stroke="{footings}" stroke-width="1.1" stroke-dasharray="3 1.6"/>
    {ornaments}{name}
    """
}
