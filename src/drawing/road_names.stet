// Finds a place for each road's name, by its own road and off the others.
import ../geometry { Point }
import ../town { Town }
import ./lettering { Caption, Label, all_along, shrinkage, sizes_from }
import ./surroundings { Surroundings }

// In metres from the middle of a road, which is just outside its dark edge.
const verge = 3.5

// The middle of a name is beyond the verge by this share of its size. Its letters reach half their
// size to each side of that.
const rise = 0.6

// `road` is a position among the town's country roads. `whole` is all of that road, and `inner` is
// the part that's far enough inside the map for a name beside it. Both run away from the town.
data RoadName { road: Size, whole: List<Point>, inner: List<Point>, caption: Caption }

// Each starts on its road's left, so that two roads that run side by side don't compete for the gap
// between them. It may end up elsewhere.
fn wanted(town: Town, size: F64) -> List<RoadName> {
  // A road may run along the edge of the map, with its name on the outside.
  inside = town.frame().grown(-((rise + 0.5) * size + verge))
  var names = List<RoadName>()
  for road, laid in town.country_roads {
    destination = town.request.roads[laid.road else continue].destination
    if destination.is_blank() { continue }
    names.push(RoadName {
      road,
      whole: surroundings.line_of(town, laid),
      inner: town.network.points(laid.nodes).filter(at => inside.has(at)),
      caption: Caption { text: "to {destination}", size, rise, offset: verge },
    })
  }

  names
}

// That's at the edge of the map, where it's furthest from the others. It may shrink to fit a short
// road, but not as far as the next size down.
fn RoadName.in_its_usual_place(self, size: F64, around: Surroundings) -> Label? {
  caption = Caption { ..@caption, size }
  stretch = caption.last_stretch_of(@inner)
  fitted = caption.shrunk_to_fit(stretch)
  if fitted.size <= shrinkage * size { return none }
  label = Label(stretch, fitted)
  if around.has_room(label) and around.belongs_to(label, @road) { label } else { none }
}

// It's as far out as it can be on either side of its road, or else on the paving.
fn RoadName.elsewhere(self, size: F64, around: Surroundings) -> Label? {
  left = Caption { ..@caption, size: size.round_to(2) }
  choices = all_along(@whole, around.step(), [left, left.on_the_other_side()])
    + all_along(@whole, around.step(), [left.on_the_line()])
  copy try choices.first_where(label => {
    around.has_room(label) and around.belongs_to(label, @road) and around.is_off_the_shores(label)
  })
}

// Sets each name at the largest size that has room, and adds it to the surroundings. Those that can
// stay in their usual places go before those that have to move.
pub fn set(town: Town, full_size: F64, edit around: Surroundings) -> List<Label> {
  names = wanted(town, full_size)
  var labels = List<Label?>.filled(names.size, none)
  for size in sizes_from(full_size) {
    for may_move in [false, true] {
      for at, name in names {
        if labels[at] is not none { continue }
        found = if may_move {
          name.elsewhere(size, around)
        } else {
          name.in_its_usual_place(size, around)
        }

        around.add(found else continue)
        labels[at] = found
      }
    }
  }

  labels.filter_map(label => label)
}
