// Draws the land outside the walls, in pale colours so that the town stands out.
import markup
import random { Rng }
import ../dice { between }
import ../fields { Field }
import ../geometry { Bounds, contains, point }
import ../town { Town }
import ./gardens
import ./pen

const meadow = "#dcdcb0"
const crop_colours: List<Text> = ["#ebdfb0", "#e4d5a2", "#dfdcab", "#efe6c0", "#d6d6a2", "#e2cfa6"]

fn ploughed(field: Field, edit rng: Rng) -> List<Html> {
  var drawn = List<Html>()
  for strip in field.strips(between(edit rng, 6.0, 10.0)) {
    drawn.push("""
      <path d="{pen.shape(strip)}" fill="{crop_colours[rng.below(crop_colours.size)]}"/>

      """)
  }

  drawn
}

// Plants a tree at some of the points of a rough grid.
fn planted(field: Field, density: F64, edit rng: Rng) -> List<Html> {
  bounds = Bounds.around(field.outline)
  var trees = List<Html>(), y = bounds.low.y
  while y < bounds.high.y {
    var x = bounds.low.x + between(edit rng, 0.0, 8.0)
    while x < bounds.high.x {
      at = point(x, y + between(edit rng, -3.0, 3.0))
      if rng.chance(density) and contains(field.outline, at) {
        trees.push(gardens.tree(at, between(edit rng, 3.0, 4.6)))
      }

      x += between(edit rng, 6.0, 10.0)
    }

    y += 7.5
  }

  trees
}

fn grass(field: Field, colour: Str) -> Html {
  """
    <path d="{pen.shape(field.outline)}" fill="{colour}"/>

    """
}

pub fn draw(town: Town) -> Html {
  var rng = dice.for_job(town.request.seed, :planting), land = List<Html>(), trees = List<Html>()
  for field in fields.divide(town) {
    match field.crop {
      :strips => land.append(ploughed(field, edit rng))
      :pasture => {
        land.push(grass(field, "#d0d6a0"))
        trees.append(planted(field, 0.025, edit rng))
      }
      :wood => {
        land.push(grass(field, "#bcc690"))
        trees.append(planted(field, 0.85, edit rng))
      }
    }
  }

  // A dry ditch runs before each wall.
  ditches = town.standing_walls().map(wall => pen.line(wall.land_side())).join("")
  """
    <path d="{pen.shape(town.frame().corners())}" fill="{meadow}"/>
    <g stroke="#b5aa7c" stroke-width="0.35" stroke-linejoin="round">
    {land}</g>
    <g opacity="0.8">
    {trees}</g>
    <g fill="none" stroke-linejoin="round">
    <path d="{ditches}" stroke="#bcc28f" stroke-width="22"/>
    <path d="{ditches}" stroke="#9aa371" stroke-width="22" stroke-dasharray="0.5 2"/>
    <path d="{ditches}" stroke="#a9b47f" stroke-width="12"/>
    </g>
    """
}
