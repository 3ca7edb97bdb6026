// The land on one side of the river, measured from the foot of the first bridge.
//
// A place is given by its radius and by its share of the way round, clockwise from the quay on one
// hand (0) to the quay on the other (1). Anything that's laid out this way stays off the water.
import math { pi }
import ./brief { Bearing, Flow }
import ./geometry { Point, angle_of, distance, heading, mix, turn_between }
import ./river { River, Side }

// From the water's edge to the middle of the quay.
const quay_setback = 8.0

// In metres. This stands in where a rule needs a radius, but has no wall or road to take one from.
// It's about that of a middling town's wall. A nearby value would do, but would change the towns.
pub const typical_radius = 300.0

// Where a quay would run, in one direction from the bridge. Each list has an item for each station.
type Arm { points: List<Point>, radii: List<F64>, angles: List<F64> }

pub type Bank { pub readonly side: Side, pub readonly inland: Point, arms: List<Arm> }

fn Arm.new(river: River, side: Side, way: Int, start_angle: F64) -> Arm {
  points = List.filled_by(river.reach + 1, at => river.station(way * at).shore(side, quay_setback))
  var angles: List<F64> = [start_angle]
  for at in points[1..] {
    previous = angles[angles.size - 1]
    angles.push(previous + turn_between(previous, angle_of(at - points[0])))
  }

  Arm { radii: points.map(at => distance(points[0], at)), angles, points }
}

// Returns the first station at this radius or beyond.
fn Arm.station_at(self, radius: F64) -> Int { @radii.partition_point(each => each < radius) }

fn Arm.angle_at(self, radius: F64) -> F64 {
  far = max(@station_at(radius), 1)
  mix(@angles[far - 1], @angles[far], (radius - @radii[far - 1]) / (@radii[far] - @radii[far - 1]))
}

pub fn Bank.new(river: River, side: Side) -> Bank {
  inland = river.station(0).across.scale(F64(side.sign))
  arms: List<Arm> = [
    Arm(river, side, side.sign, angle_of(inland) - pi / 2.0),
    Arm(river, side, -side.sign, angle_of(inland) + pi / 2.0),
  ]
  Bank { side, inland, arms }
}

pub fn Bank.origin(self) -> Point { @arms[0].points[0] }

// Returns the angles of the two quays at this radius.
fn Bank.sweep(self, radius: F64) -> (F64, F64) {
  (@arms[0].angle_at(radius), @arms[1].angle_at(radius))
}

// Returns the angle from one quay round to the other.
pub fn Bank.breadth(self, radius: F64) -> F64 {
  (first, last) = @sweep(radius)
  last - first
}

// Returns the course of the quay on one hand (0 or 1), from the bridge out to this radius.
pub fn Bank.quay_within(self, hand: Size, radius: F64) -> [Point] {
  @arms[hand].points[..=@arms[hand].station_at(radius)]
}

pub fn Bank.place(self, radius: F64, share: F64) -> Point {
  (first, last) = @sweep(radius)
  @origin() + heading(mix(first, last, share)).scale(radius)
}

pub fn Bank.radius_of(self, at: Point) -> F64 { distance(@origin(), at) }

pub fn Bank.share_of(self, at: Point) -> F64 {
  @share_toward(@radius_of(at), angle_of(at - @origin()))
}

fn Bank.share_toward(self, radius: F64, angle: F64) -> F64 {
  (first, last) = @sweep(radius)
  0.5 + turn_between(mix(first, last, 0.5), angle) / (last - first)
}

// Returns the share for a road that holds this angle where it can, and gives way to the river where
// it can't. Two roads never change places.
pub fn Bank.road_share(self, radius: F64, angle: F64) -> F64 {
  margin = min(0.02 + 42.0 / (radius * @breadth(radius)), 0.45)
  share = @share_toward(radius, angle)
  margin + soft_ramp(share - margin) - soft_ramp(share - (1.0 - margin))
}

// Returns a key that sorts roads clockwise. They never change places, so one radius serves for all.
pub fn Bank.road_order(self, angle: F64) -> F64 { @road_share(typical_radius, angle) }

// This is max(x, 0) with its corner rounded.
fn soft_ramp(x: F64) -> F64 { (x + x.hypot(0.08)) / 2.0 }

// Returns the bank that a road from this direction arrives on.
pub fn side_of(flow: Flow, bearing: Bearing) -> Side {
  if (bearing - flow.mouth).floor_mod(360) < (flow.source - flow.mouth).floor_mod(360) {
    :right
  } else {
    :left
  }
}
