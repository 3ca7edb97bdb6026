// Puts the layers of the plan together.
import markup
import ../river { River }
import ../survey { Surveyed }
import ../town { Town }
import ./countryside
import ./gardens
import ./landmarks
import ./lettering
import ./masonry
import ./paving
import ./pen { number }
import ./ring_roads
import ./roofs

const map_pixels = 1400.0

pub fn draw(surveyed: Surveyed) -> Text {
  town = surveyed.town
  frame = town.frame()
  page: Html = """
    <svg xmlns="http://www.w3.org/2000/svg" font-family="Georgia, 'Liberation Serif', serif" width="{number(map_pixels)}" height="{number(map_pixels)}" viewBox="{pen.pair(frame.low)} {pen.pair(frame.size())}">
    <title>{town.request.name}</title>
    <defs>{gardens.tree_definitions}{landmarks.definitions}</defs>
    {countryside.draw(town)}
    {water(town.river)}
    {gardens.ground(town)}
    {landmarks.churchyards(town)}
    {paving.all_streets(town.network)}
    {paving.bridges(town.network)}
    {ring_roads.draw(town)}
    {landmarks.all(town)}
    {gardens.trees(town)}
    {houses(town)}
    {masonry.standing_walls(town)}
    {lettering.names(town)}
    </svg>

    """
  page.xml()
}

// Returns a group of roofs for each era.
fn houses(town: Town) -> List<Html> {
  var groups = List<Html>()
  for era, built in town.houses {
    if built.is_empty() { continue }
    colours = roofs.tiles(groups.size)
    groups.push("""
      <defs>{roofs.definitions(era + 1, colours)}</defs>
      <g id="era-{era + 1}">
      {roofs.of_era(era + 1, built)}</g>

      """)
  }

  groups
}

// Paler bands lie along the shores, as on an engraved map.
fn water(river: River) -> Html {
  """
    <path id="water" d="{pen.shape(river.outline())}" fill="#b4cfcb" stroke="#4d6f78" stroke-width="0.8"/>
    <path d="{pen.shape(river.outline(-2.0))}" fill="#9cbfc2"/>
    """
}
