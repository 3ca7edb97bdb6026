import ./brief { Bearing, Population }
import ./samples { AnyRiver }
import ./town { far_bank }

type SmallPopulation = Population where it <= 4000
type History = List<SmallPopulation> where 1 <= it.size <= 4

// Roads at these multiples of ten degrees are as close as a request allows.
type Spoke = Int where 0 <= it < 36
type Spokes = List<Spoke> where it.size > 0

test "any small town passes" (history: History, spokes: Spokes, river: AnyRiver, seed: Int) {
  set_time_limit(120s)
  bearings: List<Bearing> = Set.of(spokes).map(spoke => spoke * 10)
  grown = town.grow(
    samples.on_river(samples.request(history.map(people => people), bearings), river, seed)
  )
  expect inspect(grown) succeeds
}

test "a town passes with any roads and any household" (asked: samples.AnyRequest) {
  set_time_limit(120s)
  expect inspect(town.grow(asked.brief())) succeeds
}

fn sound_town() -> Town { town.grow(samples.request([600, 1500])) }

fn fault_in(broken: Town) -> Fault? {
  _ = inspect(broken) catch fault { return fault }
  none
}

test "it finds a market square that's missing, open on one side, or across the river" {
  sound = town.grow(samples.request([1200, 4000]))
  square = sound.boroughs[market_bank].square
  expect sound.boroughs[far_bank].square.size >= 5
  for wrong in [
    [],
    square.first_items(1),
    square[..square.size - 1],
    sound.boroughs[far_bank].square[..],
  ] {
    var broken = copy sound
    broken.boroughs[market_bank].square = copy wrong
    expect fault_in(broken) == :no_market
  }
}

test "it finds a house on the market square" {
  var broken = sound_town()
  street = broken.network.links.find_where(link => link.kind == :square) else panic("it's paved")
  line = broken.network.segment(street)
  inward = geometry.direction(line.from, line.to).perpendicular()
  door = line.from.mix(line.to, 0.5) + inward.scale(3.7)
  broken.houses[0][0] = Plot { street, roof: plots.Roof { door, inward, width: 2.0, depth: 6.0 } }
  expect fault_in(broken) == :house_in_the_way
}

type RingDamage = gap | cut_short | inside_out | repeated

test "it finds an old wall with no ring road, on either bank" {
  sound = town.grow(samples.request([1200, 4000, 9000]))
  for bank in 0..2 {
    for damage in RingDamage.all {
      var broken = copy sound
      edit old_walls = broken.boroughs[bank].walls
      match damage {
        :gap => _ = old_walls[0].ring.remove(5)
        :cut_short => _ = old_walls[0].ring.pop()
        :inside_out => old_walls.swap(0, 1)
        :repeated => old_walls[0] = old_walls[1]
      }

      expect fault_in(broken) == :lost_ring
    }
  }
}

test "it finds a ford" {
  var broken = sound_town()
  foot = broken.boroughs[market_bank].approach[0]
  _ = broken.network.extend(foot, broken.river.station(0).middle, :lane)
  expect fault_in(broken) == :wet_street
}

test "it finds any kind of street that crosses the river, or has its edge in it" {
  sound = sound_town()
  side = sound.boroughs[market_bank].bank.side

  // This is far downstream, where there's nothing but the river to run into.
  station = sound.river.station(200)
  for kind in Kind.all.filter(each => each != :bridge) {
    for end in [station.shore(side, 1.0), station.shore(side, -90.0)] {
      var broken = copy sound
      _ = broken.network.lay(streets.market, [station.shore(side, 20.0), end], kind)
      expect Site(broken).street_fault(broken.network.links.size - 1) == :wet_street
    }
  }
}

test "it finds a bridge that stops in midstream" {
  var broken = sound_town()
  foot = broken.boroughs[market_bank].approach[0]
  _ = broken.network.extend(foot, broken.river.station(0).middle, :bridge)
  expect fault_in(broken) == :wet_street
}

test "it finds a street through a wall" {
  var broken = sound_town()
  wall = broken.boroughs[market_bank].walls[broken.boroughs[market_bank].walls.size - 1]
  from = broken.network.at(wall.towers[2])
  _ = broken.network.extend(wall.towers[2], from.scale(1.2), :lane)
  expect fault_in(broken) == :breached_wall
}

test "it finds a street that just misses a gate" {
  var broken = sound_town()
  wall = broken.boroughs[market_bank].walls[broken.boroughs[market_bank].walls.size - 1]
  gate = broken.standing_walls()[0].gates[0]
  beside = gate.at + gate.outward.perpendicular().scale(2.0) + gate.outward
  from =
    wall.gates.min_by(node => distance(broken.network.at(node), gate.at)) else panic("it has one")
  _ = broken.network.extend(from, beside, :lane)
  expect fault_in(broken) == :breached_wall
}

test "it finds a road that crosses another, or runs along it" {
  sound = sound_town()
  road = sound.country_roads[0].nodes
  course = sound.network.points(road[1..12])
  aside = geometry.direction(course[0], course[10]).perpendicular()
  for detour in [
    [course[0] + aside.scale(9.0), course[1] - aside.scale(9.0)],
    course.map(at => at + aside.scale(4.0)),
  ] {
    var broken = copy sound
    _ = broken.network.lay(road[0], detour, :road)
    expect fault_in(broken) == :tangled_streets
  }
}

test "it finds a track or a road that nobody asked for, near the edge of the map or over it" {
  sound = sound_town()
  inside = sound.frame().grown(-20.0)
  road = sound.country_roads[0].nodes
  exit =
    road.first_where(node => not sound.frame().has(sound.network.at(node))) else panic("it leaves")
  near_edge =
    road.first_where(node => not inside.has(sound.network.at(node))) else panic("it leaves")
  for from in [near_edge, exit] {
    for kind in [Kind.track, Kind.road] {
      var broken = copy sound
      _ = broken.network.extend(from, sound.network.at(from).scale(1.001), kind)
      expect fault_in(broken) == :stray_street
    }
  }

  var unasked = copy sound
  unasked.country_roads[0].road = none
  expect fault_in(unasked) == :stray_street
}

test "it finds a house that's out of place" {
  sound = sound_town()
  roof = sound.houses[0][0].roof
  (moved, fault) = each(
    (plots.Roof { ..roof, door: roof.door + roof.inward }, Fault.no_frontage),
    (plots.Roof { ..roof, inward: -roof.inward }, Fault.no_frontage),
    (plots.Roof { ..roof, door: roof.door - roof.inward }, Fault.house_in_the_way),
  )
  var broken = sound
  broken.houses[0][0].roof = moved
  expect fault_in(broken) == fault
}

test "it finds a house that reaches back over another street" {
  var broken = sound_town()
  broken.houses[0][0].roof.depth = 90.0
  expect fault_in(broken) == :house_in_the_way
}

test "it finds two houses on one plot" {
  var broken = sound_town()
  broken.houses[1][0] = broken.houses[0][0]
  expect fault_in(broken) == :overlapping_houses
}

test "it finds houses that no wall protects" {
  var broken = sound_town()
  broken.boroughs[market_bank].walls.clear()
  expect fault_in(broken) == :outside_walls
}

// Roads that had shared a gate once tried to part too sharply, across the next belt.
test "a large town with a road every ten degrees passes" {
  set_time_limit(120s)
  crowded = samples.request([20_400, 27_490], List.filled_by(36, spoke => spoke * 10 + 7))
  grown = town.grow(samples.on_river(crowded, AnyRiver { source: 118, bend: 0, width: 36 }, 1516))
  expect inspect(grown) succeeds
}

// The second road once swerved from their shared gate, back through the wall.
test "a large town with two close roads passes" {
  set_time_limit(120s)
  large = samples.request([27_644], [273, 253])
  grown = town.grow(samples.on_river(large, AnyRiver { source: 239, bend: -62, width: 36 }, 7442))
  expect inspect(grown) succeeds
}

test "a town whose roads crowd against the river passes" {
  expect inspect(town.grow(samples.crowded_by_the_river())) succeeds
}
