pub fn square(x: F64, y: F64, size: F64) -> List<Point> {
  [point(x, y), point(x + size, y), point(x + size, y + size), point(x, y + size)]
}

fn segment(x1: F64, y1: F64, x2: F64, y2: F64) -> Segment {
  Segment { from: point(x1, y1), to: point(x2, y2) }
}

test "north is up, and east is to the right" {
  expect distance(heading(bearing_angle(0)), point(0.0, -1.0)) < 1e-9
  expect distance(heading(bearing_angle(90)), point(1.0, 0.0)) < 1e-9
}

test "a turn goes the short way round" { expect turn_between(0.1, tau - 0.1).is_near(-0.2, 1e-9) }

test "segments cross only within their lengths" {
  flat = segment(0.0, 0.0, 4.0, 0.0)
  expect flat.crossing(segment(1.0, -1.0, 1.0, 3.0)) == point(1.0, 0.0)
  expect flat.crossing(segment(5.0, -1.0, 5.0, 3.0)) is none
  expect flat.crossing(segment(1.0, 1.0, 1.0, 3.0)) is none
  expect flat.distance_to(point(7.0, 4.0)) == 5.0
}

test "a clockwise polygon has a positive area, and its inside on the right" {
  plot = square(0.0, 0.0, 3.0)
  expect area(plot) == 9.0 and area(plot.reversed()) == -9.0
  expect contains(plot, plot[0].mix(plot[1], 0.5) + direction(plot[0], plot[1]).perpendicular())
  expect not contains(plot, point(-1.0, 1.0)) and not contains(plot, point(4.0, 1.0))
}

test "the gap between two shapes is negative if they overlap" {
  left = square(0.0, 0.0, 4.0)
  expect gap_between(left, square(7.0, 1.0, 4.0)) == 3.0
  expect gap_between(left, square(3.0, 3.0, 4.0)) < 0.0
  expect gap_between(left, [point(-9.0, 2.0), point(9.0, 2.0)]) < 0.0
  expect gap_between(left, [point(3.0, 7.0), point(7.0, 3.0)]).is_near(2.0.sqrt(), 1e-9)
}

test "clipping keeps one side of a line" {
  east = point(1.0, 0.0)
  expect area(clip(square(0.0, 0.0, 4.0), east, 1.0)) == 4.0
  expect clip(square(0.0, 0.0, 4.0), east, 4.0) == square(0.0, 0.0, 4.0)
  expect clip(square(0.0, 0.0, 4.0), east, -1.0).is_empty()
}

test "the shortest line between two shapes may end on a side of either" {
  diamond = [point(6.0, 2.0), point(8.0, 0.0), point(10.0, 2.0), point(8.0, 4.0)]
  expect shortest_line(square(0.0, 0.0, 4.0), diamond) == segment(4.0, 2.0, 6.0, 2.0)
  expect shortest_line(diamond, square(0.0, 0.0, 4.0)) == segment(6.0, 2.0, 4.0, 2.0)
}

test "a line is paced out evenly, round its corners" {
  line = [point(0.0, 0.0), point(4.0, 0.0), point(4.0, 1.0), point(4.0, 8.0)]
  expect paced(line, 4.0) == [point(0.0, 0.0), point(4.0, 0.0), point(4.0, 4.0)]
  expect paced(line, 2.5).size == 5 and paced(line[..1], 2.5).is_empty()
}
