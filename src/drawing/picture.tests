// These tests read the finished picture, since a sound town could still be drawn wrongly.
import ../brief { Household, Population }
import ../geometry { Point, distance }
import ../samples

import ../streets

fn drawn(grown: Town) -> Text { draw(survey.inspect(grown)) }

// Returns the text between each `before` and the next `after`.
fn pieces(svg: Str, before: Str, after: Str) -> List<Text> {
  svg.split_text(before).list()[1..].map(rest => "{rest.cut_text(after).0}")
}

fn numbers(text: Str) -> List<F64> {
  text.words().map(word => word.to_float() else panic("it isn't a number"))
}

// Returns the lines in some path data.
fn lines_in(data: Str) -> List<List<Point>> {
  data.trim_suffix("Z").split('M').list()[1..].map(line => {
    values = numbers(line)
    List.filled_by(values.size / 2, at => point(values[2 * at], values[2 * at + 1]))
  })
}

type Villagers = Population where it <= 400
type History = List<Villagers> where 1 <= it.size <= 5

test "each era's printed total is the number of its roofs" (
  history: History,
  household: Household,
) {
  set_time_limit(120s)
  svg = drawn(town.grow(brief.Brief {
    ..samples.request(history.map(people => people)),
    household,
  }))

  // Houses are added one at a time, for as long as anyone has no roof.
  var standing = 0
  for era, people in history {
    var built = 0
    while (standing + built) * household < people { built += 1 }
    standing += built
    [totals] = pieces(svg, "id=\"totals-{era + 1}\"", "</text>") else panic("an era has one total")
    expect totals.contains(">{built} house") and totals.ends_with(" built, {standing} standing")
    expect svg.count("<use href=\"#roof-{era + 1}-") == built
  }

  expect svg.count("<use href=\"#roof-") == standing
}

test "each roof is drawn where its house stands" {
  grown = town.grow(samples.request([300, 1200]))
  houses = grown.houses.flat_map(era => era)
  matrices = pieces(drawn(grown), "matrix(", ")").map(text => numbers(text))
  expect matrices.size == houses.size
  for at, m in matrices {
    for (x, y) in [(-3.0, 0.0), (3.0, 0.0), (3.0, 10.0), (-3.0, 10.0)] {
      corner = point(m[0] * x + m[2] * y + m[4], m[1] * x + m[3] * y + m[5])
      expect houses[at].roof.corners().any(real => distance(real, corner) < 0.02)
    }
  }
}

test "every street and bridge is drawn where it runs, and no others are" {
  grown = town.grow(samples.request([1500, 5000, 9000]))
  svg = drawn(grown)
  for kind in streets.Kind.all {
    links = grown.network.links.filter(link => link.kind == kind)
    var next = 0
    for line in pieces(svg, "class=\"{kind.name}\" d=\"", "\"").flat_map(data => lines_in(data)) {
      for at in 1..line.size {
        expect distance(line[at - 1], grown.network.at(links[next].from)) < 0.1
        expect distance(line[at], grown.network.at(links[next].to)) < 0.1
        next += 1
      }
    }

    expect next == links.size
  }
}

test "each standing wall is drawn with all its gates, and each old one as a ring road" {
  grown = town.grow(samples.request([1500, 5000, 9000]))
  svg = drawn(grown)
  gates = grown.standing_walls().flat_map(wall => wall.gates)
  passages = pieces(svg, `class="gate" d="`, `"`).flat_map(data => lines_in(data))
  expect passages.size == gates.size
  for at, passage in passages {
    expect distance(passage[0].mix(passage[1], 0.5), gates[at].at) < 0.1
  }

  // Each bank's wall has a side to the land and a side to the river.
  expect svg.count(`class="wall"`) == 4
  expect svg.count(`class="old-wall"`) == 3
}

test "a name can't break the picture" {
  request = brief.Brief { ..samples.request([50]), name: "<b>Tom & \u{1}Co" }
  svg = drawn(town.grow(request))
  expect svg.contains("&lt;b&gt;Tom &amp; ")
    and not svg.contains("<b>")
    and not svg.contains("\u{1}")
}

test "the same request draws the same picture, and another seed draws another" {
  request = samples.request([200, 900])
  expect drawn(town.grow(request)) == drawn(town.grow(request))
  expect drawn(town.grow(request)) != drawn(town.grow(brief.Brief { ..request, seed: 2 }))
}
