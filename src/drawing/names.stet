// Writes names along the river and the roads, clear of each other and of the town.
import markup
import ../geometry { Point }
import ../town { Town }
import ./lettering { Caption, Label, all_along }
import ./pen { number }
import ./surroundings { Surroundings }

// A name with no room is tried again at this share of its size, down to the least that's printed.
const shrinkage = 0.93
const least_size = 0.01

fn sizes_from(largest: F64) -> List<F64> {
  var sizes = List<F64>(), size = largest
  while size >= least_size {
    sizes.push(size)
    size *= shrinkage
  }

  sizes
}

// A name that has to move is tried at places this far apart, which is a few pixels.
fn step_of(town: Town) -> F64 { town.frame().size().x / 400.0 }

// `line` is the part of the road or the river where the name usually goes, running away from the
// town. The name goes at its outer end, where it's furthest from the others.
data Name { line: List<Point>, caption: Caption }

// The name usually goes on the longer of the two stretches beyond the outermost bridges. A narrow
// river has its name beside it, and so beyond the quays.
fn river_name(town: Town, size: F64) -> Name? {
  if town.request.river_name.is_blank() { return none }
  width = F64(town.request.river_width)
  is_narrow = width < 1.2 * size
  (near, far) = (town.boroughs[0], town.boroughs[1])
  inside = town.frame().grown(-(if is_narrow { 1.7 } else { 1.0 }) * size)
  var longest = List<Point>()
  for hand, way in [near.bank.side.sign, -near.bank.side.sign] {
    bridge = near.quays[hand].find_last_where(node => near.landings.has(node))
      else panic("a quay starts at a bridge")
    taken = if is_narrow { max(near.quays[hand].size, far.quays[1 - hand].size) } else { bridge }
    var stretch = List<Point>()
    for station in taken + 2..=town.river.reach {
      at = town.river.station(way * station).middle
      if not inside.has(at) { break }
      stretch.push(at)
    }

    if stretch.size > longest.size { longest = stretch }
  }

  on_the_water = Caption { text: town.request.river_name, size, colour: "#2f5560" }
  beside_it = Caption { ..on_the_water, rise: 0.6, offset: 0.6 * width }
  Name { line: longest, caption: if is_narrow { beside_it } else { on_the_water } }
}

// `road` is a position among the town's country roads, and `whole` is all of that road.
data RoadName { road: Size, whole: List<Point>, name: Name }

// Each is on its road's left, so that two roads that run side by side don't share the gap between
// them.
fn road_names(town: Town, size: F64) -> List<RoadName> {
  // A road may run along the edge of the map, with its name on the outside.
  inside = town.frame().grown(-(1.1 * size + 3.5))
  var names = List<RoadName>()
  for road, laid in town.country_roads {
    destination = town.request.roads[laid.road else continue].destination
    if destination.is_blank() { continue }
    name = Name {
      line: town.network.points(laid.nodes).filter(at => inside.has(at)),
      caption: Caption { text: "to {destination}", size, rise: 0.6, offset: 3.5 },
    }

    names.push(RoadName { road, whole: surroundings.line_of(town, laid), name })
  }

  names
}

// The name may shrink to fit a short road, but not as far as the next size down.
fn RoadName.in_its_usual_place(self, size: F64, around: Surroundings) -> Label? {
  caption = Caption { ..@name.caption, size }
  stretch = caption.last_stretch_of(@name.line)
  fitted = caption.shrunk_to_fit(stretch)
  if fitted.size <= shrinkage * size { return none }
  label = Label(stretch, fitted)
  if around.has_room(label) and around.belongs_to(label, @road) { label } else { none }
}

// It's as far out as it can be on either side of its road, or else on the paving.
fn RoadName.elsewhere(self, size: F64, around: Surroundings, step: F64) -> Label? {
  left = Caption { ..@name.caption, size: size.round_to(2) }
  choices = all_along(@whole, step, [left, left.on_the_other_side()])
    + all_along(@whole, step, [Caption { ..left, rise: 0.0, offset: 0.0 }])
  copy try choices.first_where(label => {
    around.has_room(label) and around.belongs_to(label, @road) and around.is_off_the_shores(label)
  })
}

// Sets each name at the largest size that has room. Those that can stay in their usual places go
// before those that have to move.
fn name_roads(town: Town, full_size: F64, edit around: Surroundings) -> List<Label> {
  (names, step) = (road_names(town, full_size), step_of(town))
  var labels = List<Label?>.filled(names.size, none)
  for size in sizes_from(full_size) {
    for may_move in [false, true] {
      for at, name in names {
        if labels[at] is not none { continue }
        found = if may_move {
          name.elsewhere(size, around, step)
        } else {
          name.in_its_usual_place(size, around)
        }

        around.add(found else continue)
        labels[at] = found
      }
    }
  }

  labels.filter_map(label => label)
}

// Returns the caption at each place on the water, and then by each bank. A straight name needs to
// be further inland where the river bends.
fn along_the_river(town: Town, caption: Caption) -> List<Label> {
  (stations, step) = (town.river.stations_in(town.frame()), step_of(town))
  centred = Caption { ..caption, rise: 0.0, offset: 0.0 }
  beside = [0.7, 1.4].map(rise => Caption { ..caption, rise, offset: 0.5 + caption.drop() / 2.0 })

  // The land is on the left of each of these.
  left_shore = stations.map(station => station.shore(:left, 0.0))
  right_shore = stations.reversed().map(station => station.shore(:right, 0.0))
  all_along(stations.map(station => station.middle), step, [centred])
    + all_along(left_shore, step, beside)
    + all_along(right_shore, step, beside)
}

// Returns the caption at the first of the sizes that suits some place, in one row or else in two.
fn first_by_the_river(
  town: Town,
  caption: Caption,
  sizes: [F64],
  suits: fn(Label) -> Bool,
) -> Label? {
  forms = [some(caption), caption.in_two_rows()].filter_map(form => form)
  for size in sizes {
    for form in forms {
      choices = along_the_river(town, Caption { ..form, size: size.round_to(2) })
      if choices.first_where(suits) is some(label) { return label }
    }
  }

  none
}

// The name stays in its usual place if it's legible there. It lies across a road or a shore only if
// it couldn't otherwise be read.
fn name_river(town: Town, full_size: F64, legible: F64, around: Surroundings) -> Label? {
  name = try river_name(town, full_size)
  large = sizes_from(full_size).filter(size => size > legible) + [legible]
  for size in large {
    caption = Caption { ..name.caption, size }
    stretch = caption.last_stretch_of(name.line)
    fitted = caption.shrunk_to_fit(stretch)
    if fitted.size < legible { continue }
    label = Label(stretch, fitted)
    if around.has_room(label) { return label }
  }

  in_the_open = first_by_the_river(town, name.caption, large, label => {
    around.has_room(label) and around.is_off_the_roads(label) and around.is_off_the_shores(label)
  })

  any_size = large + sizes_from(shrinkage * legible)
  in_the_open else first_by_the_river(town, name.caption, any_size, label => around.has_room(label))
}

// `size` is that of a road's name which has all the room it needs.
pub type Names { pub readonly labels: List<Label>, roads: Size, size: F64 }

pub fn Names.new(town: Town, pixels_per_metre: F64) -> Names {
  size = town.frame().size().x / 66.0
  var around = Surroundings(town)
  var labels = name_roads(town, size, edit around)
  roads = labels.size
  legible = lettering.legible_size(pixels_per_metre)
  if name_river(town, 1.2 * size, legible, around) is some(river) { labels.push(river) }
  Names { labels, roads, size }
}

pub fn Names.draw(self) -> Html {
  drawn = @labels.map(label => label.draw())
  """
    <g stroke="#efe9cb" stroke-width="{number(@size / 5.0)}" stroke-linejoin="round" paint-order="stroke">{drawn[..@roads]}</g>
    {drawn[@roads..]}
    """
}
