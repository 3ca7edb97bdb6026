import ./geometry { angle_of, turn_between }
import ./samples
import ./survey

test "each road leaves the map in its own direction, and leads to the market" {
  town = grow(samples.request([300], [0, 60, 140, 215]))
  for index, road in town.request.roads {
    laid =
      town.country_roads.first_where(each => each.road == index) else panic("a road is missing")
    end = laid.nodes[laid.nodes.size - 1]
    expect not town.frame().has(town.network.at(end))
    expect turn_between(angle_of(town.network.at(end)), bearing_angle(road.bearing)).abs() < 0.2
    expect town.network.walk_to_market(end).last() == streets.market
  }
}

// Returns how many degrees a road is from the direction that was asked for, where it leaves the
// map. It's seen from the foot of the first bridge, on its own bank.
fn degrees_off_course(town: Town, road: Size) -> F64 {
  home = town.boroughs.first_where(each => each.ways.any(way => way.road == road))
    else panic("a road has a bank")
  laid = town.country_roads.first_where(each => each.road == road) else panic("a road is laid")
  frame = town.frame()
  exit = town.network.points(laid.nodes).first_where(at => not frame.has(at))
    else panic("a road leaves the map")
  asked = bearing_angle(town.request.roads[road].bearing)
  turn_between(asked, angle_of(exit - home.bank.origin())).abs().to_degrees()
}

test "a city's roads don't all make for the one dent in its wall" {
  set_time_limit(120s)
  city = samples.request([515, 37_348], [305, 358, 33, 182])
  town = grow(samples.on_river(city, samples.AnyRiver { source: 281, bend: 53, width: 200 }, 106))
  for road in 0..4 { expect degrees_off_course(town, road) < 20.0 }
}

type VillageHouses = Int where 1 <= it <= 200
type TownHouses = Int where 2000 <= it <= 4000

// Any village that becomes a town in one era. Its roads had few gates to share, and now have room.
data Boom {
  before: VillageHouses,
  after: TownHouses,
  bearings: samples.Bearings,
  river: samples.AnyRiver,
  seed: Int,
}

test "in a town, a road with nothing in its way leaves in its own direction" (boom: Boom) {
  set_time_limit(120s)
  base = Brief {
    ..samples.request([boom.before, boom.after]),
    roads: samples.roads(boom.bearings, apart: 30),
    household: 1,
  }

  request = samples.on_river(base, boom.river, boom.seed)
  town = grow(request)
  for index, road in request.roads {
    ends = [request.flow.source, request.flow.mouth]
    if ends.any(end => brief.angle_between(end, road.bearing) < 30) { continue }
    expect degrees_off_course(town, index) < 30.0
  }
}

test "the market is on the bank with more roads" {
  expect market_side(samples.request([300], [10, 140, 215])) == :right
  expect market_side(samples.request([300], [10, 330, 215])) == :left
}

test "each wall encloses the one before, whose street survives as a ring" {
  town = grow(samples.request([1200, 4000, 9000]))
  walls = town.boroughs[market_bank].walls
  expect walls.map(wall => wall.era) == [0, 1, 2]
  for at in 1..walls.size {
    outer = town.boroughs[market_bank].rampart(town.network, walls[at])
    ring = walls[at - 1].ring
    expect town.network.points(ring).all(node => geometry.contains(outer.line, node))
    for step in 1..ring.size {
      expect town.network.links.has(streets.Link {
        from: ring[step - 1],
        to: ring[step],
        kind: :ring,
      })
    }
  }
}

test "a high street runs on from every old gate" {
  town = grow(samples.request([1200, 4000, 9000]))
  for each in town.boroughs {
    for wall in each.walls[..each.walls.size - 1] {
      for gate in wall.gates {
        expect town.network.links.any(link => link.from == gate and link.kind == :high_street)
      }
    }
  }
}

test "a town starts on one bank, and crosses the river as it grows" {
  town = grow(samples.request([1200, 4000]))
  expect town.boroughs[far_bank].walls.map(wall => wall.era) == [1]
}

test "a town that grows a little fills its vacant plots, and builds no wall" {
  town = grow(samples.request([2000, 900, 2040]))
  expect town.houses.map(era => era.size) == [400, 0, 8]
  expect town.boroughs.map(each => each.walls.size) == [1, 0]
}

// Returns how many of the earlier town's standing walls have been outgrown, and expects each to
// have left a ring road on the same ground, inside the later town's wall.
fn count_new_ring_roads(early: Town, late: Town) -> Int {
  var rings = 0
  for bank, home in early.boroughs {
    wall = home.walls.last() else continue
    if late.boroughs[bank].walls.last() == wall { continue }
    rings += 1
    expect late.boroughs[bank].old_walls().has(wall)
    street = early.network.points(wall.ring)
    expect late.network.points(wall.ring) == street
    outer = late.boroughs[bank].standing_wall(late.network) else panic("the bank is still walled")
    expect street.all(at => geometry.contains(outer.line, at))
    for step in 1..wall.ring.size {
      link = streets.Link { from: wall.ring[step - 1], to: wall.ring[step], kind: :ring }
      expect late.network.links.has(link)
    }
  }

  rings
}

// Grows the town as it stood after each era, and compares that with the era before.
fn expect_to_keep_its_past(request: Brief) {
  var early = grow(Brief { ..request, eras: copy request.eras[..1] }), rings = 0
  for eras in 2..=request.eras.size {
    late = grow(Brief { ..request, eras: copy request.eras[..eras] })
    expect late.houses[..eras - 1] == early.houses[..]
    for house in early.houses.flat_map(era => era) {
      expect late.network.segment(house.street) == early.network.segment(house.street)
    }

    rings += count_new_ring_roads(early, late)
    early = late
  }

  // No ring road is made up, either.
  expect early.boroughs.sum(home => home.old_walls().size) == rings
}

test "any era keeps the older houses, and the walls it outgrows" (asked: samples.AnyRequest) {
  set_time_limit(120s)
  expect_to_keep_its_past(asked.brief())
}

test "a town keeps its houses and walls as it grows, declines and builds more on each bank" {
  set_time_limit(120s)
  expect_to_keep_its_past(samples.request([700, 2500, 6000]))

  request = samples.request([1200, 4000, 2000, 4100, 9000, 16_000])
  expect_to_keep_its_past(request)
  expect grow(request).boroughs.all(home => home.old_walls().size >= 2)
}

// This tries every pair of links, so it doesn't depend on the survey or its index.
fn expect_no_crossing(network: Network) {
  for id, link in network.links {
    line = network.segment(id)
    for other in 0..id {
      ends = [network.links[other].from, network.links[other].to]
      if ends.has(link.from) or ends.has(link.to) { continue }
      expect line.crossing(network.segment(other)) is none
    }
  }
}

test "streets never cross without a junction" (river: samples.AnyRiver, seed: Int) {
  set_time_limit(120s)
  expect_no_crossing(
    grow(samples.on_river(samples.request([300, 1500], [0, 10, 100, 200]), river, seed)).network
  )
}

// Each road has to be there, and to be clear of all the others where it leaves the map.
fn expect_separate_roads(town: Town) {
  frame = town.frame()
  for index in 0..town.request.roads.size {
    [laid] = town.country_roads.filter(each => each.road == index) else panic("it's laid once")
    last = laid.nodes.first_where(node => not frame.has(town.network.at(node)))
      else panic("a road leaves the map")
    expect town.country_roads.count(each => each.nodes.has(last)) == 1
    exit = town.network.at(last)
    for id, link in town.network.links {
      if not laid.nodes.has(link.to) { expect town.network.segment(id).distance_to(exit) > 6.0 }
    }
  }
}

test "any roads stay apart" (bearings: samples.Bearings, river: samples.AnyRiver, seed: Int) {
  set_time_limit(120s)
  request = Brief { ..samples.request([300]), roads: samples.roads(bearings) }
  town = grow(samples.on_river(request, river, seed))
  expect_separate_roads(town)
  expect_no_crossing(town.network)
}

test "roads that both give way to the river stay apart" {
  town = grow(samples.crowded_by_the_river())
  expect_separate_roads(town)
  expect_no_crossing(town.network)
}

test "a field track gives way to a road that leaves by the same gate" {
  var town = found(samples.request([300]), 60), rng = random.new(1)
  _ = town.settle(60, 0, edit rng)
  edit ways = town.boroughs[market_bank].ways
  ways.push(Way { ..ways[0], road: none })
  town.lay_country_roads()
  expect survey.inspect(town) succeeds
}

// Having no track at all would keep it off the edge of the map too.
test "a track runs well into the fields, unless another way is there" (asked: samples.AnyRequest) {
  set_time_limit(120s)
  town = grow(asked.brief())
  expect town.country_roads.size == town.boroughs.sum(home => home.ways.size)
  for at, laid in town.country_roads {
    course = town.network.points(laid.nodes)
    end = course[course.size - 1]
    others = town.country_roads[..at].flat_map(other => town.network.points(other.nodes))
    expect distance(course[0], end) > 25.0 or others.any(other => distance(other, end) < 30.0)
  }
}

test "the node that every street leads to is a corner of the market square" {
  town = grow(samples.request([300]))
  expect town.boroughs[market_bank].square.has(streets.market)
}

// A town that stops at an era shows what that era had, without any dates being trusted.
fn expect_true_dates(request: Brief) {
  grown = grow(request)
  for era in 0..request.eras.size {
    early = grow(Brief { ..request, eras: request.eras[..=era] })
    spans = early.network.links.filter(link => link.kind == :bridge)
    expect grown.bridges.filter(each => each.era <= era).map(each => (each.near, each.far))
      == spans.map(link => (link.from, link.to))
    expect grown.churches().filter(each => each.era <= era) == early.churches()
    for road in 0..request.roads.size {
      expect grown.gate_of(road, era) == early.gate_of(road, era)
      expect early.gate_of(road, era) == first_gate_on_the_way_in(early, road)
    }
  }
}

fn first_gate_on_the_way_in(grown: Town, road: Size) -> Gate {
  laid = grown.country_roads.first_where(each => each.road == road) else panic("it was laid")
  gates = grown.standing_walls().flat_map(wall => wall.gates)
  walk = grown.network.walk_to_market(laid.nodes[laid.nodes.size - 1])
  walk.flat_map(node => gates.filter(gate => gate.node == node))[0]
}

test "any town knows each era's bridges, churches and gates" (asked: samples.AnyRequest) {
  set_time_limit(120s)
  expect_true_dates(asked.brief())
}

test "a town with old walls on both banks knows each era's bridges, churches and gates" {
  set_time_limit(120s)
  expect_true_dates(samples.request([1500, 5000, 4000, 12_000]))
}
