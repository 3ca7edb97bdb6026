// Builds a new wall outside a borough's old one, and carries its streets out to the new gates.
part of borough

// There's always room for two rows of houses between one wall and the next.
const narrowest_belt = 46.0
const tower_spacing = 52.0

// These are counted in links along the ring.
const closest_gates = 7
const furthest_gates = 30

// Lays a five-sided square at the top of the street from the bridge. The first wall grows from it
// as a later wall does from the one before.
pub fn Borough.lay_square(edit self, edit network: Network, radius: F64, edit rng: Rng) {
  claim @square.first() == @approach.last()
  claim network.keeps(old network)

  middle = network.at(@fork()) + @bank.inland.scale(radius)
  var nodes: List<NodeId> = [@fork()]
  for corner in 1..5 {
    angle = angle_of(-@bank.inland) + tau * (F64(corner) + between(edit rng, -0.17, 0.17)) / 5.0
    at = middle + heading(angle).scale(radius * between(edit rng, 1.0, 1.3))
    last = nodes[nodes.size - 1]
    nodes.extend(network.lay(last, waypoints(network.at(last), at) + [at], :square)[1..])
    @outlets.push(nodes[nodes.size - 1])
  }

  last = nodes[nodes.size - 1]
  closing =
    network.connect(last, waypoints(network.at(last), network.at(@fork())), @fork(), :square)
  @square = nodes + closing[1..closing.size - 1]
  @rim = @approach + @square[1..] + @approach.reversed()
  @profile = List.filled_by(profile_steps + 1, step => {
    24.0 + radius + (8.0 + 1.3 * radius) * (pi * share_at(step)).sin()
  })
}

fn share_at(step: Int) -> F64 { F64(step) / F64(profile_steps) }

// Returns the radii of a wall that adds about this much land. It bulges along the roads.
fn Borough.next_profile(self, land: F64, edit rng: Rng) -> List<F64> {
  // The wall also swings in and out about once in each half turn, however broad the bank is.
  wave = Wave(edit rng, 1.1 * pi / @bank.breadth(typical_radius))
  bulges = List.filled_by(profile_steps + 1, step => {
    share = share_at(step)
    var pull = 0.0
    for way in @ways {
      if way.road is none { continue }
      pull =
        max(pull, (-((@bank.road_share(@profile[step], way.angle) - share) / 0.16).powi(2)).exp())
    }

    0.75 + 0.3 * pull + (if @walls.is_empty() { 0.14 } else { 0.4 }) * wave.at(share)
  })

  var depth = 0.0
  loop {
    profile =
      List.filled_by(bulges.size, step => @profile[step] + narrowest_belt + depth * bulges[step])
    if @land_within(profile) - @walled_land() >= land { return profile }
    depth += 1.0 + depth / 200.0
  }
}

fn Borough.land_within(self, profile: [F64]) -> F64 {
  profile.sum(radius => radius * radius * @bank.breadth(radius) / 2.0) / F64(profile.size)
}

fn Borough.walled_land(self) -> F64 {
  if @walls.is_empty() { 0.0 } else { @land_within(@profile) }
}

// Returns the land that the smallest possible new wall would add.
pub fn Borough.least_growth(self) -> F64 {
  @land_within(@profile.map(radius => radius + narrowest_belt)) - @walled_land()
}

fn radius_at(profile: [F64], share: F64) -> F64 {
  position = share * F64(profile_steps)
  step = position.floor().to_int(0, profile_steps - 1) else panic("a share is between the quays")
  mix(profile[step], profile[step + 1], position - F64(step))
}

// Extends one of the quays to this radius, and returns the new stretch.
fn Borough.extend_quay(edit self, edit network: Network, hand: Size, radius: F64) -> List<NodeId> {
  claim result.size > 0 and result.last() == @quays[hand].last()
  claim @quays.size == old @quays.size
  claim every other in 0..@quays.size { other == hand or @quays[other] == (old @quays)[other] }

  edit quay = @quays[hand]
  stretch = network.lay(quay[quay.size - 1], @bank.quay_within(hand, radius)[quay.size..], :quay)
  quay.extend(stretch[1..])
  stretch
}

// The ring runs straight from each tower to the next.
fn Borough.lay_ring(
  self,
  edit network: Network,
  from: NodeId,
  to: NodeId,
  era: Size,
  edit rng: Rng,
) -> Wall {
  claim network.has_street(result.ring, :ring)
  claim result.ring.size >= 2 and result.ring.first() == from and result.ring.last() == to
  claim network.keeps(old network)

  length = @profile.sum(radius => radius * @bank.breadth(radius)) / F64(@profile.size)
  sides = (length / tower_spacing).ceil().to_int() else panic("a wall's length is finite")
  var wall = Wall { era, ring: [from], towers: [from], gates: [] }, last = from
  for corner in 1..sides {
    invariant network.has_street(wall.ring, :ring) and wall.ring.last() == last

    share = (F64(corner) + between(edit rng, -0.2, 0.2)) / F64(sides)
    at = @bank.place(radius_at(@profile, share) + between(edit rng, -2.0, 5.0), share)
    wall.ring.extend(network.lay(last, waypoints(network.at(last), at) + [at], :ring)[1..])
    last = wall.ring[wall.ring.size - 1]
    wall.towers.push(last)
  }

  wall.ring.extend(
    network.connect(last, waypoints(network.at(last), network.at(to)), to, :ring)[1..]
  )
  wall.towers.push(to)
  wall
}

// A way, and the position on the new ring of the gate that it will leave by.
data Exit { way: Way, gate: Size }

fn Borough.nearest_outlet(self, network: Network, to: Point) -> NodeId {
  nearest = @outlets.min_by(node => distance(network.at(node), to)) else panic("a rim has outlets")
  junction = network.snap(nearest)
  if @outlets.has(junction) { junction } else { nearest }
}

// A wall may meet the river at a sharp angle, and then a gate near its end would face the water.
fn Borough.has_room_for_a_gate(self, at: Point) -> Bool {
  radius = @bank.radius_of(at)
  share = @bank.share_of(at)
  min(share, 1.0 - share) * radius * @bank.breadth(radius) >= river_clearance
}

// This is about the cosine of 45 degrees.
const least_squareness = 0.7

// At 1 or more, the nearest site is always within reach. The rest only gives a road more choice,
// and no test depends on it.
const longest_detour = 1.25

// Returns those of the sites on a new ring that a street can reach from a gate in the old wall. It
// can't cross the belt at too much of a slant, so it leaves within 45 degrees of a right angle to
// that wall, or else goes nearly the shortest way.
fn Borough.within_reach(
  self,
  network: Network,
  old_gate: NodeId,
  ring: [Point],
  sites: [Size],
) -> List<Size> {
  position = @rim.find(old_gate) else panic("a way starts on the rim")
  outward =
    direction(network.at(@rim[position + 1]), network.at(@rim[position - 1])).perpendicular()
  start = network.at(old_gate)
  shortest = sites.map(at => distance(start, ring[at])).min() else panic("a ring has many nodes")
  sites.filter(at => {
    direction(start, ring[at]).dot(outward) >= least_squareness
      or distance(start, ring[at]) <= longest_detour * shortest
  })
}

// Returns the position on the ring that's closest to the way's course. Across a narrow belt, a way
// that's off its course only makes up some of the difference.
fn Borough.best_gate(self, network: Network, ring: [Point], way: Way) -> Size {
  var sites =
    List.filled_by(ring.size - 6, at => Size(at + 3)).filter(at => @has_room_for_a_gate(ring[at]))
  if not @walls.is_empty() { sites = @within_reach(network, way.head, ring, sites) }
  sites.min_by(at => {
    (@bank.share_of(ring[at]) - @bank.road_share(@bank.radius_of(ring[at]), way.angle)).abs()
  }) else panic("a ring has many nodes")
}

// Gives each way a gate.
fn Borough.plan_exits(self, network: Network, ring: [Point]) -> List<Exit> {
  var exits = List<Exit>()

  // The ways keep the order of their old gates, whatever their angles, or their streets would
  // cross.
  in_order = @ways.sorted_by(way => {
    (@rim.find(way.head) else panic("a way starts on the rim"), @bank.road_order(way.angle))
  })

  for way in in_order {
    var gate = @best_gate(network, ring, way)
    head = if @walls.is_empty() { @nearest_outlet(network, ring[gate]) } else { way.head }

    // Ways that would run side by side share a gate, and part outside it.
    if exits.last() is some(previous) {
      apart = F64(gate - previous.gate) * link_length
      is_narrow = head == previous.way.head and apart < 0.4 * distance(network.at(head), ring[gate])
      if gate - previous.gate < closest_gates or is_narrow { gate = previous.gate }
    }

    exits.push(Exit { way: Way { ..way, head }, gate })
  }

  exits
}

// Returns gates to the fields, for wherever a long stretch of wall has none.
fn Borough.plan_field_gates(self, network: Network, ring: [Point], exits: [Exit]) -> List<Exit> {
  // A quay serves the houses near it almost as well as a gate does.
  stops = [0] + exits.map(each => each.gate) + [ring.size - 1]
  var extra = List<Exit>()
  for at in 1..stops.size {
    gap = stops[at] - stops[at - 1]
    parts = gap.ceil_div(furthest_gates)
    for part in 1..parts {
      gate = stops[at - 1] + gap * part / parts
      angle = angle_of(ring[gate] - @bank.origin())
      way = Way { angle, head: @nearest_outlet(network, ring[gate]), road: none }
      extra.push(Exit { way, gate })
    }
  }

  extra
}

// Lays a high street between two nodes of one block. Returns false if there's no room for it.
fn lay_high_street(
  edit network: Network,
  edit belt: List<Block>,
  from: NodeId,
  to: NodeId,
  edit rng: Rng,
) -> Bool {
  claim network.keeps(old network)

  for index in 0..belt.size {
    start = belt[index].nodes.find(from) else continue
    end = belt[index].nodes.find(to) else continue
    outline = network.points(belt[index].nodes)
    for attempt in 0..12 {
      most = 0.07 + 0.015 * F64(attempt)
      bow = between(edit rng, -most, most)
      via = blocks.curve(outline[start], outline[end], bow, between(edit rng, -0.03, 0.03))
      cut = Cut { from: start, via, to: end }
      if not cut.fits(outline, Clearance { full: 14.0, flare: 0.25 }) { continue }
      halves = belt.remove(index).split(edit network, cut, :high_street)
      belt.append(halves)
      return true
    }
  }

  false
}

// Walls in about this much more land, and returns its blocks. If a gate can't be reached, it
// returns none and leaves the work half done, so call it on copies.
pub fn Borough.expand(
  edit self,
  edit network: Network,
  land: F64,
  era: Size,
  edit rng: Rng,
) -> List<Block>? {
  // An outgrown wall is never forgotten.
  claim if result is not none {
    @walls.size == old @walls.size + 1 and @walls.starts_with(old @walls)
  }

  claim if result is not none { network.has_street(@walls[@walls.size - 1].ring, :ring) }

  // Its ring road runs all the way from the end of one quay to the end of the other.
  claim if result is not none {
    @walls[@walls.size - 1].ring.first() == @quays[0].last()
      and @walls[@walls.size - 1].ring.last() == @quays[1].last()
  }

  claim network.keeps(old network)

  @profile = @next_profile(land, edit rng)
  first = @extend_quay(edit network, 0, @profile[0])
  last = @extend_quay(edit network, 1, @profile[profile_steps])
  var wall = @lay_ring(edit network, first[first.size - 1], last[last.size - 1], era, edit rng)
  around = first + wall.ring[1..] + last.reversed()[1..] + @rim[1..@rim.size - 1].reversed()
  var belt: List<Block> = [Block { nodes: around }]

  ring = network.points(wall.ring)
  var exits = @plan_exits(network, ring)
  var laid = Set<(NodeId, NodeId)>()
  for each in exits {
    gate = wall.ring[each.gate]
    if laid.has((each.way.head, gate)) { continue }
    if not lay_high_street(edit network, edit belt, each.way.head, gate, edit rng) { return none }
    laid.add((each.way.head, gate))
    wall.gates.push_unique(gate)
  }

  // Across a deep belt, there may not be room for all these streets to fan out.
  for each in @plan_field_gates(network, ring, exits) {
    if lay_high_street(edit network, edit belt, each.way.head, wall.ring[each.gate], edit rng) {
      wall.gates.push(wall.ring[each.gate])
      exits.push(each)
    }
  }

  gates = network.points(wall.gates)
  wall.towers.retain(tower => gates.all(gate => distance(gate, network.at(tower)) > 22.0))
  @ways = exits.map(each => Way { ..each.way, head: wall.ring[each.gate] })
  wall.road_gates = @ways.filter_map(way => RoadGate { road: try way.road, node: way.head })
  @rim = wall.ring
  @outlets = wall.ring[3..wall.ring.size - 3]
  @walls.push(wall)
  belt
}
