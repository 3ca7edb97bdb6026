// Grows the town that a request describes.
import ./bank { Bank, side_of }
import ./borough { Borough, CountryRoad, Way, fork_of }
import ./brief { Brief }
import ./dice
import ./geometry { Bounds, bearing_angle, point }
import ./river { River, Side }
import ./streets { Network, waypoints }

pub data Town {
  request: Brief,
  river: River,
  network: Network,
  boroughs: List<Borough>,  // The first has the market.
  country_roads: List<CountryRoad> = [],
}

pub fn grow(request: Brief) -> Town {
  var town = found(request)
  town.lay_country_roads()
  town
}

// The market goes on the bank that has more roads, or else on the outside of the river's bend.
fn market_side(request: Brief) -> Side {
  on_right = request.roads.count(road => side_of(request.flow, road.bearing) == :right)
  right_sweep = (request.flow.source - request.flow.mouth).floor_mod(360)
  if (2 * on_right, right_sweep) >= (request.roads.size, 180) { :right } else { :left }
}

// Every town starts as a bridge, with a fork in the road at each end.
fn found(request: Brief) -> Town {
  river = River(request, 2000.0)
  near = Bank(river, market_side(request))
  far = Bank(river, if near.side == :right { :left } else { :right })

  var network = Network(fork_of(near))
  down = network.lay(
    streets.market,
    waypoints(fork_of(near), near.origin()) + [near.origin()],
    :high_street,
  )
  far_foot = network.extend(down[down.size - 1], far.origin(), :bridge)
  up = network.lay(far_foot, waypoints(far.origin(), fork_of(far)) + [fork_of(far)], :high_street)

  var boroughs: List<Borough> = [
    Borough { bank: near, approach: down.reversed() },
    Borough { bank: far, approach: up },
  ]
  for edit each in boroughs {
    for index, road in request.roads {
      if side_of(request.flow, road.bearing) != each.bank.side { continue }
      each.ways.push(Way { angle: bearing_angle(road.bearing), head: each.fork(), road: index })
    }

    // The bridge has to lead somewhere.
    if each.ways.is_empty() {
      each.ways.push(Way {
        angle: geometry.angle_of(each.bank.inland),
        head: each.fork(),
        road: none,
      })
    }
  }

  Town { request, river, network, boroughs }
}

// Returns the square of land that the plan shows.
pub fn Town.frame(self) -> Bounds {
  Bounds.around([@network.at(streets.market), point(0.0, 0.0)]).grown(400.0)
}

fn Town.lay_country_roads(edit self) {
  var rng = dice.for_job(@request.seed, :countryside)
  frame = @frame()
  for each in @boroughs {
    past_the_frame = each.bank.radius_of(frame.middle()) + frame.size().length() / 2.0
    @country_roads.append(each.lay_country_roads(edit @network, past_the_frame, edit rng))
  }
}
