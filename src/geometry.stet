// Plane geometry in metres. As in an SVG, x runs east and y runs south.
import math { pi, tau }
import vectors { vec2 }
import ./brief { Bearing }

pub type Point = vectors.Vec2<F64>
pub data Segment { from: Point, to: Point }
pub data Bounds { low: Point, high: Point }

pub fn point(x: F64, y: F64) -> Point { vec2(x, y) }
pub fn distance(a: Point, b: Point) -> F64 { (b - a).length() }
pub fn mix(a: F64, b: F64, share: F64) -> F64 { a + (b - a) * share }

// An angle is in radians, clockwise from east.
pub fn heading(angle: F64) -> Point { point(angle.cos(), angle.sin()) }
pub fn angle_of(vector: Point) -> F64 { vector.y.atan2(vector.x) }
pub fn bearing_angle(bearing: Bearing) -> F64 { F64(bearing - 90).to_radians() }

// Returns the shortest turn from one angle to another.
pub fn turn_between(from: F64, to: F64) -> F64 { (to - from + pi).floor_mod(tau) - pi }

pub fn direction(from: Point, to: Point) -> Point {
  (to - from).normalize() else panic("a direction needs two different points")
}

pub fn Segment.length(self) -> F64 { distance(@from, @to) }

pub fn Segment.nearest(self, target: Point) -> Point {
  along = @to - @from
  if along.length_squared() == 0.0 { return @from }
  @from.mix(@to, ((target - @from).dot(along) / along.length_squared()).clamp(0.0, 1.0))
}

pub fn Segment.distance_to(self, target: Point) -> F64 { distance(@nearest(target), target) }

// Segments that only touch count as crossing. Parallel ones never do.
pub fn Segment.crossing(self, other: Segment) -> Point? {
  along = @to - @from
  across = other.to - other.from
  skew = along.cross(across)
  if skew.abs() < 1e-9 { return none }
  share = (other.from - @from).cross(across) / skew
  other_share = (other.from - @from).cross(along) / skew
  if 0.0 <= share <= 1.0 and 0.0 <= other_share <= 1.0 { @from.mix(@to, share) } else { none }
}

// Returns the side that starts at this corner.
pub fn side(polygon: [Point], corner: Int) -> Segment {
  Segment { from: polygon[corner], to: polygon[(corner + 1) % polygon.size] }
}

// Returns a point at each `step` along the line, starting with its first.
pub fn paced(line: [Point], step: F64) -> List<Point> {
  var points = List<Point>(), ahead = 0.0
  for at in 0..line.size - 1 {
    piece = side(line, at)
    while ahead < piece.length() {
      points.push(piece.from.mix(piece.to, ahead / piece.length()))
      ahead += step
    }

    ahead -= piece.length()
  }

  points
}

// This is positive if the polygon runs clockwise. Its inside is then on each side's right, where
// `perpendicular` points.
pub fn area(polygon: [Point]) -> F64 {
  var twice = 0.0
  for corner in 0..polygon.size {
    edge = side(polygon, corner)
    twice += edge.from.cross(edge.to)
  }

  twice / 2.0
}

pub fn contains(polygon: [Point], target: Point) -> Bool {
  var is_inside = false
  for corner in 0..polygon.size {
    Segment { from, to } = side(polygon, corner)
    if (from.y > target.y) == (to.y > target.y) { continue }
    if target.x < mix(from.x, to.x, (target.y - from.y) / (to.y - from.y)) {
      is_inside = not is_inside
    }
  }

  is_inside
}

pub fn Bounds.around(points: [Point]) -> Bounds {
  require points.size > 0

  var low = points[0], high = points[0]
  for each in points {
    low = low.min(each)
    high = high.max(each)
  }

  Bounds { low, high }
}

pub fn Bounds.grown(self, margin: F64) -> Bounds {
  Bounds { low: @low - point(margin, margin), high: @high + point(margin, margin) }
}

pub fn Bounds.has(self, target: Point) -> Bool {
  @low.x <= target.x <= @high.x and @low.y <= target.y <= @high.y
}

pub fn Bounds.meets(self, other: Bounds) -> Bool {
  @low.x <= other.high.x
    and other.low.x <= @high.x
    and @low.y <= other.high.y
    and other.low.y <= @high.y
}

pub fn Bounds.corners(self) -> List<Point> {
  [@low, point(@high.x, @low.y), @high, point(@low.x, @high.y)]
}

pub fn Bounds.size(self) -> Point { @high - @low }
pub fn Bounds.middle(self) -> Point { @low.mix(@high, 0.5) }

// Returns the width of the widest empty strip that's parallel to a side of one of these convex,
// clockwise shapes. It's negative if they overlap. A shape with two corners is a segment.
pub fn gap_between(first: [Point], second: [Point]) -> F64 {
  max(gap_beyond(first, second), gap_beyond(second, first))
}

fn gap_beyond(shape: [Point], other: [Point]) -> F64 {
  var widest = -F64.infinity()
  for corner in 0..shape.size {
    edge = side(shape, corner)
    outward = direction(edge.to, edge.from).perpendicular()
    var nearest = F64.infinity()
    for at in other { nearest = min(nearest, (at - edge.from).dot(outward)) }
    widest = max(widest, nearest)
  }

  widest
}

// Returns the part of a convex shape that lies at or below `limit`, measured along `normal`.
pub fn clip(shape: [Point], normal: Point, limit: F64) -> List<Point> {
  var kept = List<Point>()
  for corner in 0..shape.size {
    Segment { from, to } = side(shape, corner)
    (start, end) = (from.dot(normal) - limit, to.dot(normal) - limit)

    // The tolerance keeps a corner that's on the line from being doubled.
    if start <= 1e-6 { kept.push(from) }
    if min(start, end) < -1e-6 and max(start, end) > 1e-6 {
      kept.push(from.mix(to, start / (start - end)))
    }
  }

  kept
}

// Returns the shortest line from one convex shape to another that doesn't touch it.
pub fn shortest_line(first: [Point], second: [Point]) -> Segment {
  forward = from_a_corner(first, second)
  back = from_a_corner(second, first)
  if forward.length() <= back.length() { forward } else { Segment { from: back.to, to: back.from } }
}

fn from_a_corner(first: [Point], second: [Point]) -> Segment {
  var shortest = Segment { from: first[0], to: second[0] }, least = F64.infinity()
  for from in first {
    for corner in 0..second.size {
      to = side(second, corner).nearest(from)
      if (to - from).length_squared() >= least { continue }
      least = (to - from).length_squared()
      shortest = Segment { from, to }
    }
  }

  shortest
}
