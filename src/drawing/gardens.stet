// Draws the land inside the walls: each plot's fence, and its trees.
import markup
import ../dice
import ../geometry { Point, contains }
import ../occupancy
import ../plots { Plot }
import ../town { Town }
import ./pen { number }

// A tree is drawn with a radius of 1.
pub const tree_definitions: Html = """
  <g id="tree"><circle cx="0.25" cy="0.3" r="1" fill="#3c4a2a" opacity="0.28"/><path d="M-.9-.35A.5 .5 0 0 1-.15-.9A.5 .5 0 0 1 .75-.55A.5 .5 0 0 1 .85 .4A.5 .5 0 0 1 0 .92A.55 .55 0 0 1-.85 .45A.5 .5 0 0 1-.9-.35Z" fill="#7f9a58" stroke="#46572f" stroke-width="0.11"/><circle cx="-0.25" cy="-0.25" r="0.42" fill="#9db36e"/></g>
  """

pub fn tree(at: Point, radius: F64) -> Html {
  """
    <use href="#tree" transform="translate({pen.pair(at)})scale({number(radius)})"/>

    """
}

const garden_colours: List<Text> = ["#cfd0a0", "#c0c78f", "#dbd3a6"]

// An empty house's garden has gone to weeds. In a city, that shows from further off than its roof.
pub const weeds: Text = "#979482"

fn fenced(plot: Plot, colour: Str) -> Html {
  """
    <path d="{pen.shape(plot.land)}" fill="{colour}"/>

    """
}

pub fn ground(town: Town) -> Html {
  var rng = dice.for_job(town.request.seed, :planting)
  var gardens = town.vacant.map(plot => fenced(plot, "#b9c68b"))
  for address in occupancy.addresses(town) {
    // An empty house draws a colour too, so that it doesn't change those of the houses after it.
    tended = garden_colours[rng.below(garden_colours.size)]
    gardens.push(fenced(address.plot(town), if address.is_empty(town) { weeds } else { tended }))
  }

  """
    <path d="{town.standing_walls().map(wall => pen.shape(wall.line)).join("")}" fill="#d5d0a4"/>
    <g id="plots" stroke="#7d7550" stroke-width="0.25" stroke-linejoin="round">
    {gardens}</g>
    """
}

// Returns a place for a tree at the bottom of the garden, if it's long enough.
fn back_garden(plot: Plot, share: F64) -> Point? {
  roof = plot.roof
  length = try plot.land.map(corner => (corner - roof.door).dot(roof.inward)).max()
  if length < roof.depth + 5.5 { return none }
  at = roof.door + roof.inward.scale(geometry.mix(roof.depth + 3.0, length - 2.5, share))
  if contains(plot.land, at) { at } else { none }
}

// Some houses have a tree, and vacant plots are often planted as orchards.
pub fn trees(town: Town) -> List<Html> {
  var rng = dice.for_job(town.request.seed, :planting), planted = List<Html>()
  for era in town.houses {
    for plot in era {
      if rng.chance(0.3) and back_garden(plot, rng.float()) is some(at) {
        planted.push(tree(at, dice.between(edit rng, 1.7, 2.6)))
      }
    }
  }

  for plot in town.vacant {
    if rng.chance(0.6) { planted.push(tree(plot.roof.middle(), 2.1)) }
    if rng.chance(0.6) and back_garden(plot, 0.5) is some(at) { planted.push(tree(at, 2.1)) }
  }

  planted
}
