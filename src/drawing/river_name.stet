// Finds a place for the river's name, on the water or by a bank.
import ../geometry { Point }
import ../town { Town, far_bank, market_bank }
import ./lettering { Caption, Label, all_along, shrinkage, sizes_from }
import ./surroundings { Surroundings }

// A name fits on the water if the river is this many times its size. That leaves a little to spare
// where the river is narrower than usual.
const least_width = 1.2

// `line` is the part of the river where the name usually goes, running away from the town. `course`
// is all of the river that's on the map, and `shores` each have the land on their left.
data RiverName {
  caption: Caption,
  line: List<Point>,
  course: List<Point>,
  shores: List<List<Point>>,
}

// Returns the longer of the two stretches beyond the outermost bridges. A name that's beside the
// river has to be beyond the quays too, and further from the edge of the map.
fn usual_line(town: Town, size: F64, is_beside: Bool) -> List<Point> {
  (near, far) = (town.boroughs[market_bank], town.boroughs[far_bank])
  inside = town.frame().grown(-(if is_beside { 1.7 } else { 1.0 }) * size)
  var longest = List<Point>()
  for hand, way in [near.bank.side.sign, -near.bank.side.sign] {
    bridge = near.quays[hand].find_last_where(node => near.landings.has(node))
      else panic("a quay starts at a bridge")
    taken = if is_beside { max(near.quays[hand].size, far.quays[1 - hand].size) } else { bridge }
    var stretch = List<Point>()
    for station in taken + 2..=town.river.reach {
      at = town.river.station(way * station).middle
      if not inside.has(at) { break }
      stretch.push(at)
    }

    if stretch.size > longest.size { longest = stretch }
  }

  longest
}

fn RiverName.new(town: Town, size: F64) -> RiverName {
  width = F64(town.request.river_width)
  is_narrow = width < least_width * size
  on_the_water = Caption { text: town.request.river_name, size, colour: "#2f5560" }

  // Even where the river swells, its shore is less than 0.6 of its usual width from its middle.
  beside_it = Caption { ..on_the_water, rise: 0.6, offset: 0.6 * width }
  stations = town.river.stations_in(town.frame())
  RiverName {
    caption: if is_narrow { beside_it } else { on_the_water },
    line: usual_line(town, size, is_beside: is_narrow),
    course: stations.map(station => station.middle),
    shores: [
      stations.map(station => station.shore(:left, 0.0)),
      stations.reversed().map(station => station.shore(:right, 0.0)),
    ],
  }
}

// That's at the edge of the map. It may shrink to fit a short stretch, so long as it stays legible.
fn RiverName.in_its_usual_place(self, size: F64, legible: F64, around: Surroundings) -> Label? {
  caption = Caption { ..@caption, size }
  stretch = caption.last_stretch_of(@line)
  fitted = caption.shrunk_to_fit(stretch)
  if fitted.size < legible { return none }
  label = Label(stretch, fitted)
  if around.has_room(label) { label } else { none }
}

// Returns the caption at each place on the water, and then by each bank. A straight name needs to
// be further inland where the river bends.
fn RiverName.everywhere(self, caption: Caption, step: F64) -> List<Label> {
  beside = [0.7, 1.4].map(rise => Caption { ..caption, rise, offset: 0.5 + caption.drop() / 2.0 })
  all_along(@course, step, [caption.on_the_line()])
    + @shores.flat_map(shore => all_along(shore, step, beside))
}

// Returns the name at the first of the sizes that suits some place, in one row or else in two.
fn RiverName.elsewhere(self, sizes: [F64], step: F64, suits: fn(Label) -> Bool) -> Label? {
  forms = [some(@caption), @caption.in_two_rows()].filter_map(form => form)
  for size in sizes {
    for form in forms {
      choices = @everywhere(Caption { ..form, size: size.round_to(2) }, step)
      if choices.first_where(suits) is some(label) { return label }
    }
  }

  none
}

// The name stays in its usual place if it's legible there. It lies across a road or a shore only if
// it couldn't otherwise be read.
pub fn set(town: Town, full_size: F64, legible: F64, around: Surroundings) -> Label? {
  if town.request.river_name.is_blank() { return none }
  name = RiverName(town, full_size)
  large = sizes_from(full_size).filter(size => size > legible) + [legible]
  for size in large {
    if name.in_its_usual_place(size, legible, around) is some(label) { return label }
  }

  in_the_open = name.elsewhere(large, around.step(), label => {
    around.has_room(label) and around.is_off_the_roads(label) and around.is_off_the_shores(label)
  })

  any_size = large + sizes_from(shrinkage * legible)
  in_the_open else name.elsewhere(any_size, around.step(), label => around.has_room(label))
}
