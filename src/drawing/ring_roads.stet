// Draws what's left of each old wall: an avenue, with the wall's footings along its outer edge.
import markup
import ../borough { Borough }
import ../geometry { Point, Segment, gap_between }
import ../town { Town }
import ../walls { Wall }
import ./gardens
import ./lettering { Caption, Label }
import ./paving
import ./pen { number }

pub const footings = "#7d6a50"

// In a town of up to this many houses, a wall's name is set over the roofs, at a legible size.
const most_houses_for_large_names = 10_000

fn has_large_names(town: Town) -> Bool {
  town.houses.sum(built => built.size) <= most_houses_for_large_names
}

// Returns the positions on the ring of the ends of each stretch with no gate. The long, straight
// ones come first.
fn name_stretches(wall: Wall, street: [Point]) -> List<(Int, Int)> {
  stops = (wall.gates + wall.towers).filter_map(node => wall.ring.find(node)).sorted()
  stretches = List.filled_by(stops.size - 1, at => (stops[at], stops[at + 1]))
  stretches.sorted_by(((from, to)) => {
    chord = Segment { from: street[from], to: street[to] }
    10.0 * street[from..=to].sum(at => chord.distance_to(at)) - chord.length()
  })
}

// Returns the wall's name as it would fit on the paving of each stretch, with the best first.
fn small_names(town: Town, wall: Wall) -> List<Label> {
  street = town.network.points(wall.ring)
  caption = Caption {
    text: "Wall of {town.request.eras[wall.era].label}",
    size: 7.0,
    colour: "#5c4a35",
  }

  name_stretches(wall, street).map(((first, last)) => {
    stretch = street[first..=last]
    Label(stretch, caption.shrunk_to_fit(stretch))
  })
}

// Returns each old wall's name. It's enlarged on the best stretch where it's then on the map and
// clear of every other name, and stays small if there's none.
pub fn names(town: Town, pixels_per_metre: F64, others: [Label]) -> List<Label> {
  choices = town.boroughs.flat_map(home => home.old_walls().map(wall => small_names(town, wall)))
  var labels = choices.map(each => each[0])
  if not has_large_names(town) { return labels }

  size = lettering.legible_size(pixels_per_metre)
  frame = town.frame()
  for at, small in choices {
    taken = (others + labels[..at] + labels[at + 1..]).map(label => label.box())
    large = small.map(label => label.at_least(size))
    labels[at] = large.first_where(label => {
      box = label.box()
      box.all(corner => frame.has(corner)) and taken.all(other => gap_between(box, other) > 0.0)
    }) else continue
  }

  labels
}

// Bold type and a pale edge keep these legible. A larger town's are drawn with its ring roads.
pub fn names_over_roofs(town: Town, labels: [Label]) -> List<Html> {
  if not has_large_names(town) { return [] }
  labels.map(label => with_pale_edge(label))
}

fn with_pale_edge(label: Label) -> Html {
  """
    <g font-weight="bold" stroke="{paving.colour}" stroke-width="{number(0.4 * label.size())}" stroke-linejoin="round" paint-order="stroke">{label.draw()}</g>
    """
}

fn ring_road(town: Town, home: Borough, wall: Wall) -> Html {
  street = town.network.points(wall.ring)
  stones = home.rampart(town.network, wall).line
  (first, last) = name_stretches(wall, street)[0]
  var line = "", ornaments = List<Html>()
  for at in 1..street.size - 1 {
    edge = street[at].mix(stones[at], 0.8)
    line.add("{if at == 1 { "M" } else { " " }}{pen.pair(edge)}")
    if town.network.is_junction(wall.ring[at]) or first < at < last { continue }
    if wall.towers.has(wall.ring[at]) {
      stump = street[at].mix(stones[at], 0.55)
      ornaments.push("""
        <circle cx="{number(stump.x)}" cy="{number(stump.y)}" r="2.4" fill="#cfc5b0" stroke="{footings}" stroke-width="0.9"/>

        """)
    } else {
      ornaments.push(gardens.tree(street[at].mix(stones[at], -0.6), 1.9))
    }
  }

  name: Html = if has_large_names(town) { "" } else { small_names(town, wall)[0].draw() }
  """
    <path class="old-wall" d="{line}" fill="none" stroke="{footings}" stroke-width="1.1" stroke-dasharray="3 1.6"/>
    {ornaments}{name}
    """
}

pub fn draw(town: Town) -> List<Html> {
  var drawn = List<Html>()
  for home in town.boroughs {
    for wall in home.old_walls() { drawn.push(ring_road(town, home, wall)) }
  }

  drawn
}
