// The street network. A street is a chain of short links, and streets meet only at nodes.
import ./geometry { Point, Segment, distance }

pub type NodeId = Size
pub type LinkId = Size

pub table Kind | width: F64 {
  track        | 2.6
  road         | 6.0
  lane         | 3.4
  street       | 4.8
  high_street  | 7.0
  square       | 6.0
  quay         | 8.0
  ring         | 10.0
  bridge       | 7.0
}

// Links are about this long, so that a new street can always meet an old one at a node.
pub const link_length = 10.0

// A street that would end this close to a junction ends at the junction instead.
pub const snap_distance = 21.0

// The first node is a corner of the market square.
pub const market: NodeId = 0

pub data Node { at: Point, toward_market: LinkId, links: List<LinkId> }
pub data Link { from: NodeId, to: NodeId, kind: Kind }

pub type Network { pub readonly nodes: List<Node>, pub readonly links: List<Link> }
  claim @nodes.size > 0
  claim every link in @links { link.from < @nodes.size and link.to < @nodes.size }

  // Each node is linked to an older one, so none is cut off from the market.
  claim every id in 1..@nodes.size {
    @nodes[id].toward_market < @links.size
      and @links[@nodes[id].toward_market].to == id
      and @links[@nodes[id].toward_market].from < id
  }

// The earlier network's streets are all still here, in the same places.
pub spec fn Network.keeps(self, earlier: Network) -> Bool {
  @links.size >= earlier.links.size
    and @nodes.size >= earlier.nodes.size
    and (every id in 0..earlier.links.size { @links[id] == earlier.links[id] })
    and (every id in 0..earlier.nodes.size { identical(@nodes[id].at, earlier.nodes[id].at) })
}

// A street of this kind runs through these nodes, in order.
pub spec fn Network.has_street(self, nodes: [NodeId], kind: Kind) -> Bool {
  every step in 1..nodes.size {
    @links.has(Link { from: nodes[step - 1], to: nodes[step], kind })
  }
}

pub fn Network.new(market_corner: Point) -> Network {
  Network { nodes: [Node { at: market_corner, toward_market: 0, links: [] }], links: [] }
}

// Adds a link from an old node to a new one, which it returns.
pub fn Network.extend(edit self, from: NodeId, to: Point, kind: Kind) -> NodeId {
  require from < @nodes.size
  claim @keeps(old self)
  claim @links.has(Link { from, to: result, kind })

  id = @nodes.size
  link = @links.size
  @links.push(Link { from, to: id, kind })
  @nodes.push(Node { at: to, toward_market: link, links: [link] })
  @nodes[from].links.push(link)
  id
}

pub fn Network.join(edit self, from: NodeId, to: NodeId, kind: Kind) {
  require from < @nodes.size, to < @nodes.size
  claim @keeps(old self)
  claim @links.has(Link { from, to, kind })

  @nodes[from].links.push(@links.size)
  @nodes[to].links.push(@links.size)
  @links.push(Link { from, to, kind })
}

// Lays a street through these points. Returns its nodes, starting with `from`.
pub fn Network.lay(edit self, from: NodeId, points: [Point], kind: Kind) -> List<NodeId> {
  claim result.size == points.size + 1 and result[0] == from
  claim @keeps(old self) and @has_street(result, kind)

  var chain: List<NodeId> = [from]
  for next in points { chain.push(@extend(chain[chain.size - 1], next, kind)) }
  chain
}

// The same, for a street that ends at an old node.
pub fn Network.connect(
  edit self,
  from: NodeId,
  via: [Point],
  to: NodeId,
  kind: Kind,
) -> List<NodeId> {
  claim result.size >= 2 and result[0] == from and result[result.size - 1] == to
  claim @keeps(old self) and @has_street(result, kind)

  var chain = @lay(from, via, kind)
  @join(chain[chain.size - 1], to, kind)
  chain.push(to)
  chain
}

spec fn Network.has_link(self, from: NodeId, to: NodeId) -> Bool {
  any link in @links { link.from == from and link.to == to }
}

// Returns the nodes that someone passes on a walk from here to the market.
pub fn Network.walk_to_market(self, start: NodeId) -> List<NodeId> {
  require start < @nodes.size
  claim result.size > 0 and result[0] == start and result[result.size - 1] == market
  claim every step in 1..result.size { @has_link(result[step], result[step - 1]) }

  claim terminates
  claim never panics

  var walk: List<NodeId> = [start], here = start
  while here != market {
    invariant walk.size > 0 and walk[0] == start and walk[walk.size - 1] == here

    here = @links[@nodes[here].toward_market].from
    walk.push(here)
  }

  walk
}

pub fn Network.at(self, node: NodeId) -> Point { @nodes[node].at }
pub fn Network.points(self, nodes: [NodeId]) -> List<Point> { nodes.map(node => @at(node)) }

pub fn Network.segment(self, link: LinkId) -> Segment {
  Segment { from: @at(@links[link].from), to: @at(@links[link].to) }
}

pub fn Network.link_between(self, a: NodeId, b: NodeId) -> LinkId {
  @nodes[a].links.first_where(link => @nodes[b].links.has(link))
    else panic("the nodes are neighbours")
}

pub fn Network.is_junction(self, node: NodeId) -> Bool { @nodes[node].links.size > 2 }

// Returns the nearest junction that's within the snap distance along the street, or else the node.
pub fn Network.snap(self, node: NodeId) -> NodeId {
  if @is_junction(node) { return node }
  var nearest = node, shortest = snap_distance
  for first in @nodes[node].links {
    var here = node, link = first, walked = @segment(first).length()
    while walked <= shortest {
      here = if @links[link].from == here { @links[link].to } else { @links[link].from }
      if @is_junction(here) {
        nearest = here
        shortest = walked
        break
      }

      link = @nodes[here].links.first_where(other => other != link) else break
      walked += @segment(link).length()
    }
  }

  nearest
}

// Returns the points that cut a straight line into links, without its ends.
pub fn waypoints(from: Point, to: Point) -> List<Point> {
  count = link_count(distance(from, to))
  List.filled_by(count - 1, step => from.mix(to, F64(step + 1) / F64(count)))
}

pub fn link_count(length: F64) -> Int {
  max((length / link_length).round().to_int() else panic("a street's length is finite"), 1)
}
