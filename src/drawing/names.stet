// Writes names along the river and the roads, clear of each other and of the town.
import markup
import ../geometry { Bounds, Point, Segment, distance, gap_between, side }
import ../town { Town }
import ./lettering { Caption, Label, width_of }
import ./pen { number }

// From the middle of a wall to the outside of its towers.
const wall_clearance = 5.0

// `line` is the part of the road or the river where the name may go, running away from the town.
data Name { line: List<Point>, caption: Caption }

// A name goes at the outer end of its line, where it's furthest from the others.
fn Name.label(self) -> Label {
  room = width_of(@caption.text, @caption.size)
  var stretch = @line.last_items(2)
  while stretch.size < @line.size and distance(stretch[0], stretch[stretch.size - 1]) < room {
    stretch = @line.last_items(stretch.size + 1)
  }

  Label(stretch, @caption)
}

// The name goes on the longer of the two stretches beyond the outermost bridges. A narrow river has
// its name beside it, and so beyond the quays.
fn river_name(town: Town, size: F64) -> Name? {
  if town.request.river_name.is_blank() { return none }
  width = F64(town.request.river_width)
  is_narrow = width < 1.2 * size
  (near, far) = (town.boroughs[0], town.boroughs[1])
  inside = town.frame().grown(-(if is_narrow { 1.7 } else { 1.0 }) * size)
  var longest = List<Point>()
  for hand, way in [near.bank.side.sign, -near.bank.side.sign] {
    bridge = near.quays[hand].find_last_where(node => near.landings.has(node))
      else panic("a quay starts at a bridge")
    taken = if is_narrow { max(near.quays[hand].size, far.quays[1 - hand].size) } else { bridge }
    var stretch = List<Point>()
    for station in taken + 2..=town.river.reach {
      at = town.river.station(way * station).middle
      if not inside.has(at) { break }
      stretch.push(at)
    }

    if stretch.size > longest.size { longest = stretch }
  }

  on_the_water = Caption { text: town.request.river_name, size, colour: "#2f5560" }
  beside_it = Caption { ..on_the_water, rise: 0.6, offset: 0.6 * width }
  Name { line: longest, caption: if is_narrow { beside_it } else { on_the_water } }
}

fn road_names(town: Town, size: F64) -> List<Name> {
  // A road may run along the edge of the map, with its name on the outside.
  inside = town.frame().grown(-(1.1 * size + 3.5))
  town.country_roads.filter_map(laid => {
    destination = town.request.roads[try laid.road].destination
    if destination.is_blank() { return none }
    Name {
      line: town.network.points(laid.nodes).filter(at => inside.has(at)),
      caption: Caption { text: "to {destination}", size, rise: 0.6, offset: 3.5 },
    }
  })
}

fn is_clear(at: Size, boxes: [List<Point>], walls: [Segment], frame: Bounds) -> Bool {
  box = boxes[at]
  box.all(corner => frame.has(corner))
    and (every other in 0..boxes.size { other == at or gap_between(box, boxes[other]) > 0.0 })
    and walls.all(wall => gap_between(box, [wall.from, wall.to]) > wall_clearance)
}

// Sets each name that's in the way a little smaller, until all are clear.
fn make_room(town: Town, take names: List<Name>) -> List<Label> {
  frame = town.frame()
  walls = town.standing_walls()
    .flat_map(wall => List.filled_by(wall.line.size, corner => side(wall.line, corner)))
  for _ in 0..30 {
    boxes = names.map(name => name.label().box())
    crowded = List.filled_by(names.size, at => not is_clear(at, boxes, walls, frame))
    if not crowded.has(true) { break }
    for at, edit name in names {
      if crowded[at] { name.caption.size *= 0.93 }
    }
  }

  names.map(name => name.label())
}

// `size` is that of a road's name which has all the room it needs.
pub type Names { pub readonly labels: List<Label>, roads: Size, size: F64 }

pub fn Names.new(town: Town) -> Names {
  size = town.frame().size().x / 66.0
  var names = road_names(town, size)
  roads = names.size
  if river_name(town, 1.2 * size) is some(river) { names.push(river) }
  Names { labels: make_room(town, names), roads, size }
}

pub fn Names.draw(self) -> Html {
  drawn = @labels.map(label => label.draw())
  """
    <g stroke="#efe9cb" stroke-width="{number(@size / 5.0)}" stroke-linejoin="round" paint-order="stroke">{drawn[..@roads]}</g>
    {drawn[@roads..]}
    """
}
