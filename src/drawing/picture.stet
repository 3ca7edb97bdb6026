// Puts the layers of the plan together.
import markup
import ../directory { Entry }
import ../geometry { Bounds, point }
import ../river { River }
import ../survey { Surveyed }
import ../town { Town }
import ./countryside
import ./gardens
import ./landmarks
import ./legend
import ./lettering
import ./listing
import ./markers { View }
import ./masonry
import ./names { Names }
import ./paving
import ./pen { number }
import ./ring_roads { RingRoad }
import ./roofs

// The page is measured in pixels, and the map in metres.
const map_pixels = 1400.0
const margin = 36.0

pub fn draw(surveyed: Surveyed, listed: [Entry] = []) -> Text {
  town = surveyed.town
  frame = town.frame()

  // A long chronicle makes the page taller, and the map grows to match.
  side = max(map_pixels, legend.least_height(town))
  width = number(side + legend.width + 3.0 * margin)
  below = if listed.is_empty() { 0.0 } else { listing.height(listed) + margin }
  height = number(side + 2.0 * margin + below)
  border = Bounds { low: point(margin, margin), high: point(margin + side, margin + side) }
  view = View { land: frame, border }
  outer_names = Names(town, view.pixels_per_metre())
  rings = ring_roads.lay_out(town, view.pixels_per_metre(), outer_names.labels())
  labels = outer_names.labels() + rings.map(ring => ring.label())
  page: Html = """
    <svg xmlns="http://www.w3.org/2000/svg" width="{width}" height="{height}" viewBox="0 0 {width} {height}" font-family="Georgia, 'Liberation Serif', serif">
    <title>{town.request.name}</title>
    <defs>{gardens.tree_definitions}{landmarks.definitions}</defs>
    <rect width="{width}" height="{height}" fill="#f1e7cb"/>
    <svg x="{number(margin)}" y="{number(margin)}" width="{number(side)}" height="{number(side)}" viewBox="{pen.pair(frame.low)} {pen.pair(frame.size())}">
    {map(town, listed, outer_names, rings)}
    </svg>{markers.draw(listed, labels, town.standing_walls(), view)}
    {double_rule(border)}{directory_panel(listed, side)}
    <g transform="translate({number(side + 2.0 * margin)} {number(margin)})">
    {legend.draw(town, side, view.pixels_per_metre())}
    </g>
    </svg>

    """
  page.xml()
}

fn double_rule(border: Bounds) -> Html {
  """
    <g fill="none" stroke="{lettering.ink}"><path d="{pen.shape(border.corners())}" stroke-width="1.2"/><path d="{pen.shape(border.grown(7.0).corners())}" stroke-width="3.5"/></g>
    """
}

// It runs under both the map and the legend.
fn directory_panel(listed: [Entry], side: F64) -> Html {
  if listed.is_empty() { return "" }
  size = point(side + margin + legend.width, listing.height(listed))
  """

    <g id="directory" transform="translate({number(margin)} {number(side + 2.0 * margin)})">
    {double_rule(Bounds { low: point(0.0, 0.0), high: size })}
    {listing.draw(listed, size.x)}
    </g>
    """
}

// The layers run from the ground up.
fn map(town: Town, listed: [Entry], outer_names: Names, rings: [RingRoad]) -> Html {
  """
    {countryside.draw(town)}
    {water(town.river)}
    {gardens.ground(town)}
    {landmarks.churchyards(town)}
    {paving.all_streets(town.network)}
    {paving.bridges(town.network)}
    {rings.map(ring => ring.draw(town.network))}
    {landmarks.all(town)}
    {gardens.trees(town)}
    {houses(town)}{roofs.outlines(listed.filter_map(entry => entry.subject.roof))}
    {masonry.standing_walls(town)}
    {rings.map(ring => ring.draw_over_roofs())}{outer_names.draw()}
    """
}

// Returns a group of roofs for each era.
fn houses(town: Town) -> List<Html> {
  var groups = List<Html>()
  for era in 0..town.houses.size {
    colours = roofs.tiles(town, era) else continue
    groups.push("""
      <defs>{roofs.definitions(town, era, colours)}</defs>
      <g id="era-{era + 1}">
      {roofs.of_era(town, era)}</g>

      """)
  }

  groups
}

// Paler bands lie along the shores, as on an engraved map.
fn water(river: River) -> Html {
  """
    <path id="water" d="{pen.shape(river.outline())}" fill="#b4cfcb" stroke="#4d6f78" stroke-width="0.8"/>
    <path d="{pen.shape(river.outline(-2.0))}" fill="#9cbfc2"/>
    """
}
