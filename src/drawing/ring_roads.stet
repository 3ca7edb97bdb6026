// Draws what's left of each old wall: an avenue, with the wall's footings along its outer edge.
import markup
import ../borough { Borough }
import ../geometry { Point, Segment }
import ../town { Town }
import ../walls { Wall }
import ./gardens
import ./lettering { Caption }
import ./pen { number }

pub const footings = "#7d6a50"

// Returns the positions on the ring of the ends of a long, straight stretch with no gate.
fn name_stretch(wall: Wall, street: [Point]) -> (Int, Int) {
  stops = (wall.gates + wall.towers).filter_map(node => wall.ring.find(node)).sorted()
  stretches = List.filled_by(stops.size - 1, at => (stops[at], stops[at + 1]))
  stretches.max_by(((from, to)) => {
    chord = Segment { from: street[from], to: street[to] }
    chord.length() - 10.0 * street[from..=to].sum(at => chord.distance_to(at))
  }) else panic("a ring has a gate and a tower")
}

fn ring_road(town: Town, home: Borough, wall: Wall) -> Html {
  street = town.network.points(wall.ring)
  stones = home.rampart(town.network, wall).line
  (first, last) = name_stretch(wall, street)
  var line = "", ornaments = List<Html>()
  for at in 1..street.size - 1 {
    edge = street[at].mix(stones[at], 0.8)
    line.add("{if at == 1 { "M" } else { " " }}{pen.pair(edge)}")
    if town.network.is_junction(wall.ring[at]) or first < at < last { continue }
    if wall.towers.has(wall.ring[at]) {
      stump = street[at].mix(stones[at], 0.55)
      ornaments.push("""
        <circle cx="{number(stump.x)}" cy="{number(stump.y)}" r="2.4" fill="#cfc5b0" stroke="{footings}" stroke-width="0.9"/>

        """)
    } else {
      ornaments.push(gardens.tree(street[at].mix(stones[at], -0.6), 1.9))
    }
  }

  caption = Caption {
    text: "Wall of {town.request.eras[wall.era].label}",
    size: 7.0,
    colour: "#5c4a35",
  }

  """
    <path class="old-wall" d="{line}" fill="none" stroke="{footings}" stroke-width="1.1" stroke-dasharray="3 1.6"/>
    {ornaments}{lettering.along(street[first..=last], caption)}
    """
}

pub fn draw(town: Town) -> List<Html> {
  var drawn = List<Html>()
  for home in town.boroughs {
    for wall in home.old_walls() { drawn.push(ring_road(town, home, wall)) }
  }

  drawn
}
