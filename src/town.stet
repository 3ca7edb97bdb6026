// Grows the town that a request describes.
import random { Rng }
import ./bank { Bank, side_of }
import ./borough { Borough, CountryRoad, Way, fork_of }
import ./bridges { Bridge }
import ./brief { Brief }
import ./census
import ./churches { Church }
import ./dice
import ./geometry { Bounds, Point, bearing_angle, distance }
import ./lanes
import ./occupancy { Address }
import ./plots { Plot }
import ./river { River, Side }
import ./streets { Network, waypoints }
import ./walls { Gate, Rampart }

// In square metres, with a share of the streets and gardens.
const land_per_house = 135.0

// The far bank's fair share of the houses grows with its breadth. That gives it about a third
// across a straight river, and less inside a bend.
const far_share_per_radian = 0.1

// In metres from the bridge. Even the widest river has made most of its turn by here.
const past_the_bend = 400.0

// These are positions among a town's boroughs. The far bank is across the river from the market,
// and may have no houses.
pub const market_bank = 0
pub const far_bank = 1

pub data Town {
  request: Brief,
  river: River,
  network: Network,
  boroughs: List<Borough>,        // one for each bank
  bridges: List<Bridge>,          // oldest first
  houses: List<List<Plot>> = [],  // for each era, the plots that it built on
  empty: Set<Address> = Set(),    // the houses that nobody lives in, in the last era
  vacant: List<Plot> = [],        // inside the walls, with the best first
  country_roads: List<CountryRoad> = [],
}

// The street from the bridge leads to the market's node, which is on the square once there's a
// wall.
spec fn Town.is_centred(self) -> Bool {
  @boroughs.size == 2
    and @boroughs[market_bank].approach.last() == streets.market
    and (@boroughs[market_bank].walls.is_empty()
      or @boroughs[market_bank].square.has(streets.market))
}

spec fn Town.has_ring_roads(self) -> Bool {
  every home in @boroughs {
    every wall in home.walls { @network.has_street(wall.ring, :ring) }
  }
}

// The earlier town's request, streets and walls are all still in this one, though a wall may not be
// standing.
spec fn Town.keeps(self, earlier: Town) -> Bool {
  identical(@request, earlier.request)
    and @network.keeps(earlier.network)
    and @boroughs.size == earlier.boroughs.size
    and every bank in 0..@boroughs.size {
      @boroughs[bank].walls.starts_with(earlier.boroughs[bank].walls)
    }
}

pub fn grow(request: Brief) -> Town {
  claim result.houses.map(era => era.size) == census.houses_built(request.eras, request.household)

  // The node that every street leads to is a corner of the market square.
  claim result.boroughs.size == 2 and result.boroughs[market_bank].square.has(streets.market)

  // Every wall that was ever built has a ring road in the finished town.
  claim result.has_ring_roads()

  // The last era's people have as many houses as they fill, and the rest are empty.
  claim result.empty.size == result.houses.sum(era => era.size) - occupancy.needed(request)
  claim every address in result.empty { address.is_in(result) }

  built = census.houses_built(request.eras, request.household)
  var town = found(request, built.sum()), rng = dice.for_job(request.seed, :growth)
  var houses = List<List<Plot>>()
  for era, count in built {
    invariant if era == 0 {
      town.vacant.is_empty()
    } else {
      not town.boroughs[market_bank].walls.is_empty()
    }

    houses.push(town.settle(count, era, edit rng))
  }

  town.lay_country_roads()
  town.houses = houses
  town.empty = occupancy.empty_houses(town)
  town
}

// The market goes on the bank that has more roads, or else on the outside of the river's bend.
fn market_side(request: Brief) -> Side {
  on_right = request.roads.count(road => side_of(request.flow, road.bearing) == :right)
  right_sweep = (request.flow.source - request.flow.mouth).floor_mod(360)
  if (2 * on_right, right_sweep) >= (request.roads.size, 180) { :right } else { :left }
}

// Every town starts as a bridge, with a fork in the road at each end.
fn found(request: Brief, houses: Int) -> Town {
  claim result.is_centred() and result.has_ring_roads() and result.vacant.is_empty()
  claim identical(result.request, request)

  // This is several times as far as the town and its roads can reach.
  river = River(request, 3000.0 + 120.0 * F64(houses).sqrt())
  near = Bank(river, market_side(request))
  far = Bank(river, if near.side == :right { :left } else { :right })

  var network = Network(fork_of(near))
  down = network.lay(
    streets.market,
    waypoints(fork_of(near), near.origin()) + [near.origin()],
    :high_street,
  )
  far_foot = network.extend(down[down.size - 1], far.origin(), :bridge)
  up = network.lay(far_foot, waypoints(far.origin(), fork_of(far)) + [fork_of(far)], :high_street)

  var boroughs: List<Borough> = [Borough(near, down.reversed()), Borough(far, up)]
  for edit each in boroughs {
    for index, road in request.roads {
      if side_of(request.flow, road.bearing) != each.bank.side { continue }
      each.ways.push(Way { angle: bearing_angle(road.bearing), head: each.fork(), road: index })
    }

    // The bridge has to lead somewhere.
    if each.ways.is_empty() {
      each.ways.push(Way {
        angle: geometry.angle_of(each.bank.inland),
        head: each.fork(),
        road: none,
      })
    }
  }

  first_bridge = Bridge { era: 0, near: down[down.size - 1], far: far_foot }
  Town { request, river, network, boroughs, bridges: [first_bridge] }
}

// Returns how many of these houses go across the river from the market. A bank isn't given so few
// that they'd leave its new wall half empty, if the other bank would suit them better.
fn Town.far_share(self, houses: Int) -> Int {
  claim if @boroughs[market_bank].walls.is_empty() and houses > 0 { result < houses }

  (near, far) = (@boroughs[market_bank], @boroughs[far_bank])
  near_least = near.least_growth() / land_per_house
  far_least = far.least_growth() / land_per_house
  fair = far_share_per_radian * far.bank.breadth(past_the_bend) * F64(houses)
  share = if near.walls.is_empty() {
    if fair >= 3.0 * far_least { fair } else { 0.0 }
  } else if F64(houses) >= near_least + far_least {
    max(fair, far_least)
  } else if F64(houses) < near_least and far_least < near_least {
    F64(houses)
  } else {
    0.0
  }

  most = if near.walls.is_empty() { max(houses - 1, 0) } else { houses }
  share.floor().to_int(0, most) else panic("a share leaves some houses for a new market")
}

// Returns the plots for an era's new houses. The town fills its vacant plots before it builds a
// wall.
fn Town.settle(edit self, count: Size, era: Size, edit rng: Rng) -> List<Plot> {
  claim result.size == count
  claim @keeps(old self)
  claim if (old self).has_ring_roads() { @has_ring_roads() }
  claim if (old self).is_centred() { @is_centred() }
  claim if (old self).is_centred()
      and (count > old @vacant.size or not (old @boroughs)[market_bank].walls.is_empty()) {
    not @boroughs[market_bank].walls.is_empty()
  }

  var taken = take_first(edit @vacant, min(count, @vacant.size))
  homeless = count - taken.size
  far = @far_share(homeless)
  for index, share in [homeless - far, far] {
    if share == 0 { continue }
    var plots = @wall_in(index, share, era, edit rng)
    taken.append(take_first(edit plots, share))
    @vacant.append(plots)
  }

  spans = bridges.add(edit @network, edit @boroughs[market_bank], edit @boroughs[far_bank], era)
  @bridges.append(spans)
  taken
}

fn take_first(edit plots: List<Plot>, count: Size) -> List<Plot> {
  require count <= plots.size
  claim result.size == count

  rest = plots.split_off(count)
  replace(edit plots, rest)
}

// Builds a wall with room for this many more houses and a few to spare. Returns the new plots, with
// the best first.
fn Town.wall_in(edit self, index: Size, houses: Int, era: Size, edit rng: Rng) -> List<Plot> {
  claim @keeps(old self)
  claim if (old self).has_ring_roads() { @has_ring_roads() }
  claim if (old self).is_centred() { @is_centred() }
  claim @boroughs.size == old @boroughs.size and not @boroughs[index].walls.is_empty()
  claim every other in 0..@boroughs.size {
    other == index or identical(@boroughs[other], (old @boroughs)[other])
  }

  wanted = houses + houses / 25
  var land = F64(houses) * land_per_house
  for _ in 0..100 {
    var trial = copy @boroughs[index], network = copy @network
    if trial.walls.is_empty() {
      radius = if index == market_bank { 16.0 + 1.7 * F64(houses).sqrt().sqrt() } else { 14.0 }
      trial.lay_square(edit network, radius, edit rng)
    }

    land = max(land, trial.least_growth())
    belt = trial.expand(edit network, land, era, edit rng) else continue

    // The oldest quarter is the most crowded.
    var blocks =
      lanes.subdivide(edit network, belt, if era == 0 { 3300.0 } else { 4300.0 }, edit rng)
    square = network.at(trial.fork())
    churches.found(edit trial.churches, network, edit blocks, houses, square, era)
    var ranked = List<(F64, Plot)>()
    for block in blocks {
      for plot in plots.stake_out(network, block, edit rng) {
        ranked.push((remoteness(network, trial, plot) + dice.between(edit rng, 0.0, 25.0), plot))
      }
    }

    if ranked.size < wanted {
      land *= 1.02 * F64(wanted) / F64(ranked.size)
      continue
    }

    @boroughs[index] = trial
    @network = network
    return ranked.sorted_by(((rank, _)) => rank).map(((_, plot)) => plot)
  }

  panic("no wall had room for its houses and a street to each gate")
}

// People would rather live near the square, and on a street with passing trade.
fn remoteness(network: Network, home: Borough, plot: Plot) -> F64 {
  walk = distance(network.at(home.fork()), plot.roof.door)
  match network.links[plot.street].kind {
    :square => 0.0
    :high_street => 0.6 * walk
    :quay => 0.85 * walk
    else => walk
  }
}

pub fn Town.standing_walls(self) -> List<Rampart> {
  @boroughs.filter_map(each => each.standing_wall(@network))
}

pub fn Town.market_well(self) -> Point { @boroughs[market_bank].well(@network) }

pub fn Town.churches(self) -> List<Church> { @boroughs.flat_map(each => each.churches) }

// Returns the gate that a road entered by at the end of an era. A road on a bank with no wall
// crosses the first bridge, and enters by the gate there.
pub fn Town.gate_of(self, road: Size, era: Size) -> Gate {
  for home in @boroughs {
    wall = home.wall_in_era(era) else continue
    entrance = wall.road_gates.first_where(each => each.road == road) else continue
    return home.gate_at(@network, wall, entrance.node)
  }

  wall = @boroughs[market_bank].wall_in_era(era) else panic("the first era walls the market")
  @boroughs[market_bank].gate_at(@network, wall, @bridges[0].near)
}

pub fn Town.last_era(self) -> Size { @request.eras.size - 1 }

// Returns the square of land that the plan shows.
pub fn Town.frame(self) -> Bounds {
  forks = @boroughs.map(each => @network.at(each.fork()))
  built_up = Bounds.around(@standing_walls().flat_map(wall => wall.line) + forks)
  Bounds.around([built_up.middle()]).grown(0.56 * built_up.size().max_abs_component() + 70.0)
}

fn Town.lay_country_roads(edit self) {
  claim @keeps(old self)

  var rng = dice.for_job(@request.seed, :countryside)
  frame = @frame()
  for each in @boroughs {
    @country_roads.append(each.lay_country_roads(edit @network, frame, edit rng))
  }
}
