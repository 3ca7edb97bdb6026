// Writes names along the roads and the river, clear of each other and of the town.
import markup
import ../town { Town }
import ./lettering { Label }
import ./pen { number }
import ./river_name
import ./road_names
import ./surroundings { Surroundings }

// The full size of a road's name is the map's width divided by this. That makes about 21 pixels on
// a map of the usual size, however large the town.
const sizes_across_the_map = 66.0

// The river's name is this many times as large as a road's, so that it stands out from them.
const river_emphasis = 1.2

// `road_size` is that of a road's name which has all the room it needs.
pub type Names { roads: List<Label>, river: Label?, road_size: F64 }

// The roads' names are set first, and the river's keeps clear of them.
pub fn Names.new(town: Town, pixels_per_metre: F64) -> Names {
  road_size = town.frame().size().x / sizes_across_the_map
  var around = Surroundings(town)
  roads = road_names.set(town, road_size, edit around)
  legible = lettering.legible_size(pixels_per_metre)
  river = river_name.set(town, river_emphasis * road_size, legible, around)
  Names { roads, river, road_size }
}

pub fn Names.labels(self) -> List<Label> {
  if @river is some(river) { @roads + [river] } else { @roads }
}

// A pale edge lifts the roads' names off the fields.
pub fn Names.draw(self) -> Html {
  river: Html = @river?.draw() else ""
  """
    <g stroke="#efe9cb" stroke-width="{number(@road_size / 5.0)}" stroke-linejoin="round" paint-order="stroke">{@roads.map(label => label.draw())}</g>
    {river}
    """
}
