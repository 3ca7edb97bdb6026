// These tests read the markers back from the finished picture.
import ../brief { Brief, Era }
import ../geometry { distance, point }
import ../places { Housed }
import ../samples
import ../survey
import ../town { Town, market_bank }
import ./listing
import ./picture
import ./reading { Plan }
import ./typeface

// All of this is in the map's metres. `end` is the far end of the marker's line.
pub data Marker { text: Text, centre: Point, radius: F64, end: Point }

fn Marker.line(self) -> Segment { Segment { from: @centre, to: @end } }

// Returns the markers. Each has to have one line, and a number of at least 12 pixels that fits on
// it.
pub fn found_in(svg: Str) -> List<Marker> {
  (all, plan) = (reading.elements(svg), Plan(svg))
  [_, map] = all.filter(each => each.name == "svg") else panic("a page has one map")
  (corner, scale) = (point(map.number("x"), map.number("y")), 1.0 / plan.pixels_per_metre)
  leaders = all.filter(each => each.get("class") == "leader").flat_map(each => each.lines())
  var found = List<Marker>()
  for at, disc in all {
    if disc.get("class") != "marker" { continue }
    (figures, size) = (all[at + 1], all[at + 1].number("font-size"))
    expect size >= 12.0 and figures.get("fill") != disc.get("fill")
    expect typeface.width(figures.text, size) < 1.5 * disc.number("r")
    expect distance(point(figures.number("x"), figures.number("y") - size / 3.0), disc.centre())
      < 1.0
    [[_, end]] = leaders.filter(line => line[0] == disc.centre()) else panic("it has one line")
    found.push(Marker {
      text: figures.text,
      centre: plan.view.low + (disc.centre() - corner).scale(scale),
      radius: scale * (disc.number("r") + disc.number("stroke-width") / 2.0),
      end: plan.view.low + (end - corner).scale(scale),
    })
  }

  expect found.size == leaders.size
  found
}

// Returns how far a marker is from a shape, which is negative if it covers any of it.
fn Marker.gap_to(self, shape: [Point]) -> F64 {
  if geometry.contains(shape, @centre) { return -@radius }
  gaps = List.filled_by(shape.size, at => geometry.side(shape, at).distance_to(@centre))
  (gaps.min() else panic("a shape has sides")) - @radius
}

// Each entry has one marker. It's on the map, and covers no other, no name and no place's roof.
pub fn expect_to_be_clear(svg: Str) {
  (plan, all) = (Plan(svg), found_in(svg))
  expect all.map(each => each.text) == listing.lines_in(svg).map(line => "{line.cut('.').0}")
  (names, outlines) = (plan.name_boxes(), plan.having("class", "outline"))
  for at, each in all {
    expect each.text == "{at + 1}" and plan.view.grown(-each.radius).has(each.centre)
    expect all[..at].all(other => distance(other.centre, each.centre) > other.radius + each.radius)
    expect names.all(name => each.gap_to(name) > 0.0)
    expect outlines.all(roof => each.gap_to(roof.lines()[0]) > roof.number("stroke-width") / 2.0)
  }
}

// No line crosses another or a name, runs under another marker or passes through another's end.
pub fn expect_lines_that_can_be_followed(svg: Str) {
  (plan, all) = (Plan(svg), found_in(svg))
  names = plan.name_boxes()
  for each in all {
    expect names.all(name => geometry.gap_between(name, [each.centre, each.end]) > 0.0)
    for other in all.filter(other => other != each) {
      expect each.line().crossing(other.line()) is none
      expect each.line().distance_to(other.centre) > other.radius
      expect each.line().distance_to(other.end) * plan.pixels_per_metre > 1.0
    }
  }
}

// Returns where each entry's thing is, as README.md lists them and without asking the directory.
fn things(grown: Town, housed: [Housed]) -> List<Point> {
  var all = housed.map(each => Bounds.around(each.address.roof(grown).corners()).middle())
  all.push(Bounds.around(grown.network.points(grown.boroughs[market_bank].square)).middle())
  for road in 0..grown.request.roads.size {
    all.push_unique(grown.gate_of(road, grown.houses.size - 1).at)
  }

  spans = grown.network.links.filter(link => link.kind == :bridge)
  for span in spans.first_items(12) {
    all.push(Bounds.around(grown.network.points([span.from, span.to])).middle())
  }

  var churches = List<Point>()
  for era in 0..grown.houses.size {
    churches.append(grown.churches().filter(church => church.era == era).map(church => church.at))
  }

  all + churches.first_items(12)
}

// Returns the picture. If the town has too few houses for the places, it only has the directory.
fn expect_true_markers(request: Brief, options: [Text]) -> Text {
  grown = town.grow(request)
  wanted = places.read(options, request)
  housed = places.house(grown, wanted) catch places.Refusal { mistake: :no_free_house, .. } { [] }
  svg = picture.draw(survey.inspect(grown), directory.entries(grown, housed))
  expect_to_be_clear(svg)

  (found, real) = (found_in(svg), things(grown, housed))
  expect found.size == real.size
  for at, each in found { expect distance(each.end, real[at]) < 0.3 }
  svg
}

test "each number is on the map once, at its thing, and covers nothing that it mustn't" (
  asked: samples.AnyRequest,
  wishes: samples.AnyPlaces,
) {
  set_time_limit(120s)
  _ = expect_true_markers(asked.brief(), samples.written(wishes, asked.brief()))
}

test "a crowd of markers at an old gate is clear of long names, and each can be followed" {
  set_time_limit(120s)
  base = Brief { ..samples.request([300, 3000]), roads: samples.roads([10, 140, 215]) }
  eras = [Era { label: "the Good Queen's Day", people: 300 }, base.eras[1]]
  crowd = List.filled_by(30, at => "140@{eras[0].label}:Inn {at}")
  svg = expect_true_markers(Brief { ..base, eras, river_name: "Alder" }, crowd)
  expect Plan(svg).having("class", "outline").size == 30
  expect_lines_that_can_be_followed(svg)
}

test "the markers are at their things where a long chronicle has enlarged the map" {
  svg = expect_true_markers(samples.request(List.filled(60, 50)), ["market:A", "market:B"])
  expect Plan(svg).pixels_per_metre > 10.0
}

test "a picture with no directory has no markers" {
  svg = picture.drawn(town.grow(samples.request([300])))
  expect found_in(svg).is_empty() and listing.lines_in(svg).is_empty()
}
