// Draws the streets and the bridges.
import markup
import ../geometry { direction }
import ../streets { Kind, Network }
import ./pen { number }

pub const colour = "#f6eed8"
pub const edge_colour = "#9a8866"

// Returns path data for all the links of one kind.
fn course(network: Network, kind: Kind) -> Text {
  var data = "", pen_at = -1
  for link in network.links {
    if link.kind != kind { continue }
    if link.from != pen_at { data.add("M{pen.pair(network.at(link.from))}") }
    data.add(" {pen.pair(network.at(link.to))}")
    pen_at = link.to
  }

  data
}

// All the edges are drawn first, so that the paving runs on through each junction.
pub fn all_streets(network: Network) -> Html {
  var edges = List<Html>(), surfaces = List<Html>()
  for kind in Kind.all {
    data = course(network, kind)
    if kind == :bridge or data.is_empty() { continue }
    edges.push("""
      <path d="{data}" stroke-width="{number(kind.width + 0.8)}"/>
      """)
    surfaces.push("""
      <path class="{kind.name}" d="{data}" stroke-width="{number(kind.width)}"/>
      """)
  }

  """
    <g fill="none" stroke-linecap="round" stroke-linejoin="round">
    <g stroke="{edge_colour}">{edges}</g>
    <g id="streets" stroke="{colour}">{surfaces}</g>
    </g>
    """
}

pub fn bridges(network: Network) -> Html {
  var drawn = List<Html>()
  for id, link in network.links {
    if link.kind != :bridge { continue }
    span = network.segment(id)
    along = direction(span.from, span.to)
    across = along.perpendicular()

    var piers = ""
    arches = streets.link_count(span.length() - 12.0)
    for pier in 1..arches {
      at = (span.from + along.scale(6.0)).mix(span.to - along.scale(6.0), F64(pier) / F64(arches))
      piers.add(pen.shape([
        at + across.scale(8.0),
        at + along.scale(2.4),
        at - across.scale(8.0),
        at - along.scale(2.4),
      ]))
    }

    parapets = pen.line([span.from + along.scale(4.5), span.to - along.scale(4.5)])
    drawn.push("""
      <path d="{piers}" fill="#b3a78f" stroke="#4a4036" stroke-width="0.5"/>
      <path d="{parapets}" stroke="#4a4036" stroke-width="{number(link.kind.width + 1.8)}"/>
      <path class="bridge" d="{pen.line([span.from, span.to])}" stroke="{colour}" stroke-width="{number(link.kind.width)}"/>

      """)
  }

  "<g>{drawn}</g>"
}
