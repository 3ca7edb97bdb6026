import ./geometry { angle_of }
import ./samples { AnyRiver }

test "the river comes and goes where it was asked to" (shape: AnyRiver, seed: Int) {
  request = samples.on_river(samples.request([100]), shape, seed)
  river = River(request, 6000.0)
  source = angle_of(river.station(-river.reach).middle)
  mouth = angle_of(river.station(river.reach).middle)
  expect turn_between(source, bearing_angle(request.flow.source)).abs() < 0.15
  expect turn_between(mouth, bearing_angle(request.flow.mouth)).abs() < 0.15
}

test "neither shore doubles back" (shape: AnyRiver, seed: Int) {
  river = River(samples.on_river(samples.request([100]), shape, seed), 2000.0)
  for side in Side.all {
    start = river.station(0).shore(side, 10.0)
    for number in 0..river.reach {
      for way in [-1, 1] {
        near = river.station(way * number).shore(side, 10.0)
        far = river.station(way * (number + 1)).shore(side, 10.0)
        expect geometry.distance(start, far) > geometry.distance(start, near) + 1.0
      }
    }
  }
}

test "a longer river has the same middle" {
  request = samples.request([100])
  expect River(request, 500.0).station(-31) == River(request, 900.0).station(-31)
}
