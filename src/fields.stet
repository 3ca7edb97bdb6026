// Divides the land outside the walls into fields.
import ./dice { between }
import ./geometry { Point, Segment, clip, contains, direction, distance, gap_between, point, side }
import ./town { Town }

pub type Crop = strips | pasture | wood

// `outline` is convex.
pub data Field { outline: List<Point>, crop: Crop }

// Something that the fields keep `margin` metres away from.
data Border { line: Segment, margin: F64 }

// The land before a wall is kept clear, and the land by the river is left as meadow.
fn borders(town: Town, enclosed: [List<Point>]) -> List<Border> {
  var all = List<Border>()
  for outline in enclosed {
    for corner in 0..outline.size {
      all.push(Border { line: side(outline, corner), margin: 16.0 })
    }
  }

  for id, link in town.network.links {
    if link.kind is :road | :track | :high_street {
      all.push(Border { line: town.network.segment(id), margin: link.kind.width / 2.0 + 2.0 })
    }
  }

  all
}

// Each field is the land that's nearer to its own seed point than to any other.
pub fn divide(town: Town) -> List<Field> {
  var rng = dice.for_job(town.request.seed, :fields)
  frame = town.frame()
  spacing = (frame.size().x / 13.0).clamp(55.0, 150.0)
  count = 3 + ((frame.size().x / spacing).floor().to_int() else panic("a frame is finite"))
  seeds = List.filled_by(count * count, at => {
    jitter = point(between(edit rng, -0.38, 0.38), between(edit rng, -0.38, 0.38))
    frame.low + (point(F64(at % count), F64(at / count)) + jitter - point(0.5, 0.5)).scale(spacing)
  })

  enclosed = town.standing_walls().map(wall => wall.line) + [town.river.outline()]
  all_borders = borders(town, enclosed)
  var fields = List<Field>()
  for seed in seeds {
    if enclosed.any(outline => contains(outline, seed)) { continue }
    outline = fence(seed, spacing, seeds, all_borders) else continue

    // The nearest land is ploughed, and the woods are further out.
    remoteness = distance(seed, frame.middle()) / frame.size().x
    crop: Crop = if rng.chance(1.1 * (remoteness - 0.38)) {
      :wood
    } else if rng.chance(0.25) {
      :pasture
    } else {
      :strips
    }

    fields.push(Field { outline, crop })
  }

  fields
}

// Returns none if the seed is on a border.
fn fence(seed: Point, spacing: F64, seeds: [Point], all_borders: [Border]) -> List<Point>? {
  var outline = geometry.Bounds.around([seed]).grown(spacing).corners()
  for other in seeds {
    if other == seed or distance(seed, other) > 3.0 * spacing { continue }
    toward = direction(seed, other)
    outline = clip(outline, toward, seed.mix(other, 0.5).dot(toward) - 1.2)
  }

  near = all_borders.filter(border => distance(border.line.from, seed) < 2.0 * spacing)
  for border in near.sorted_by(each => each.line.distance_to(seed)) {
    if border.line.distance_to(seed) < 0.5 { return none }
    if gap_between(outline, [border.line.from, border.line.to]) >= border.margin - 1.0 { continue }
    nearest = border.line.nearest(seed)
    toward = direction(seed, nearest)
    outline = clip(outline, toward, nearest.dot(toward) - border.margin)
    if outline.size < 3 { return none }
  }

  outline
}

// Cuts the field into strips that run along its longest side.
pub fn Field.strips(self, width: F64) -> List<List<Point>> {
  sides = List.filled_by(@outline.size, corner => side(@outline, corner))
  longest = sides.max_by(each => each.length()) else panic("a field has sides")
  across = direction(longest.from, longest.to).perpendicular()
  var strips = List<List<Point>>(), rest = copy @outline, limit = longest.from.dot(across)
  while rest.size >= 3 {
    limit += width
    strips.push(clip(rest, across, limit))
    rest = clip(rest, -across, -limit)
  }

  strips
}
