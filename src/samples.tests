// Requests for the tests to share.
import ./brief { Bearing, Brief, Era, Flow, Population, RiverWidth, Road }

pub type Bend = Int where -90 <= it <= 90

// Any river that a request can describe.
pub data AnyRiver { source: Bearing, bend: Bend, width: RiverWidth }

pub fn request(populations: [Population], bearings: [Bearing] = [10, 140, 215]) -> Brief {
  Brief {
    flow: Flow { source: 280, mouth: 80 },
    roads: bearings.map(bearing => Road { bearing }),
    eras: List.filled_by(populations.size, at => Era { label: "{at}", people: populations[at] }),
  }
}

pub fn on_river(base: Brief, river: AnyRiver, seed: Int) -> Brief {
  flow = Flow { source: river.source, mouth: (river.source + 180 + river.bend) % 360 }
  Brief { ..base, flow, river_width: river.width, seed }
}
