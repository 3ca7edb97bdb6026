// The river, which runs through the origin.
import math { pi }
import ./brief { Brief }
import ./dice { Wave }
import ./geometry { Bounds, Point, bearing_angle, heading, point, turn_between }

pub const station_spacing = 10.0

// A cross-section of the river. `across` points to its right bank.
pub data Station { middle: Point, across: Point, half_width: F64 }

// Stations are numbered downstream, from -reach to reach.
pub type River { stations: List<Station>, pub readonly reach: Int }

// As seen by someone who faces downstream.
pub table Side | sign: Int {
  right        | 1
  left         | -1
}

// Traces the river for `length` metres each way. A longer one has the same middle part.
pub fn River.new(request: Brief, length: F64) -> River {
  var rng = dice.for_job(request.seed, :river)
  width = F64(request.river_width)
  inflow = bearing_angle(request.flow.source) + pi
  bend = turn_between(inflow, bearing_angle(request.flow.mouth))

  // A wide river turns slowly, and one with a sharp bend wanders less. So it never doubles back,
  // and there's always room for a town on each bank.
  bend_length = 90.0 + 1.2 * width
  wander = 0.5 * (1.0 - 0.3 * bend.abs())
  meander = Wave(edit rng, 620.0 + 8.0 * width)
  swell = Wave(edit rng, 300.0 + 6.0 * width)

  reach = (length / station_spacing).ceil().to_int() else panic("a river's length is finite")
  var stations = List<Station>()
  for way in [-1, 1] {
    var middle = point(0.0, 0.0)
    for number in 0..=reach {
      along = F64(way * number) * station_spacing
      flow = heading(
        inflow + bend * (1.0 + (along / bend_length).tanh()) / 2.0 + wander * meander.at(along)
      )
      half_width = width / 2.0 * (1.0 + 0.14 * swell.at(along))
      if way < 0 or number > 0 {
        stations.push(Station { middle, across: flow.perpendicular(), half_width })
      }

      middle += flow.scale(F64(way) * station_spacing)
    }

    if way < 0 { stations.reverse() }
  }

  River { stations, reach }
}

pub fn River.station(self, number: Int) -> Station { @stations[@reach + number] }

// Returns the stations from where the river first comes into the bounds to where it last leaves.
pub fn River.stations_in(self, bounds: Bounds) -> [Station] {
  first = @stations.find_where(station => bounds.has(station.middle)) else return []
  last =
    @stations.find_last_where(station => bounds.has(station.middle)) else panic("one is inside")
  @stations[first..=last]
}

// Returns the point that's `inland` metres from the water's edge.
pub fn Station.shore(self, side: Side, inland: F64) -> Point {
  @middle + @across.scale(F64(side.sign) * (@half_width + inland))
}

pub fn River.middle_line(self) -> List<Point> { @stations.map(station => station.middle) }

// Returns the polygon that holds the water and a strip of each bank.
pub fn River.outline(self, inland: F64 = 0.0) -> List<Point> {
  @stations.map(station => station.shore(:left, inland))
    + @stations.reversed().map(station => station.shore(:right, inland))
}
