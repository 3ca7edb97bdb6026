// These tests read the markers back from the finished picture.
import ../brief { Brief, Era }
import ../geometry { distance }
import ../places { Housed }
import ../samples
import ../survey
import ../town { Town, market_bank }
import ./picture
import ./reading

// Returns where each entry's thing is, by the ticket's words and without asking the directory.
fn things(grown: Town, housed: [Housed]) -> List<Point> {
  var all = housed.map(each => Bounds.around(each.address.roof(grown).corners()).middle())
  all.push(Bounds.around(grown.network.points(grown.boroughs[market_bank].square)).middle())
  for road in 0..grown.request.roads.size {
    all.push_unique(grown.gate_of(road, grown.houses.size - 1).at)
  }

  spans = grown.network.links.filter(link => link.kind == :bridge)
  for span in spans.first_items(12) {
    all.push(Bounds.around(grown.network.points([span.from, span.to])).middle())
  }

  var churches = List<Point>()
  for era in 0..grown.houses.size {
    churches.append(grown.churches().filter(church => church.era == era).map(church => church.at))
  }

  all + churches.first_items(12)
}

// Returns the picture. If the town has too few houses for the places, it only has the directory.
fn expect_true_markers(request: Brief, options: [Text]) -> Text {
  grown = town.grow(request)
  wanted = places.read(options, request)
  housed = places.house(grown, wanted) catch places.Refusal { mistake: :no_free_house, .. } { [] }
  svg = picture.draw(survey.inspect(grown), directory.entries(grown, housed))
  reading.expect_clear_markers(svg)

  (found, real) = (reading.markers(svg), things(grown, housed))
  expect found.size == real.size
  for at, each in found { expect distance(each.end, real[at]) < 0.3 }
  svg
}

test "each number is on the map once, at its thing, and covers nothing that it mustn't" (
  asked: samples.AnyRequest,
  wishes: samples.AnyPlaces,
) {
  set_time_limit(120s)
  _ = expect_true_markers(asked.brief(), samples.written(wishes, asked.brief()))
}

test "that holds for a crowd at an old gate, among long names" {
  set_time_limit(120s)
  base = Brief { ..samples.request([300, 3000]), roads: samples.roads([10, 140, 215]) }
  eras = [Era { label: "the Good Queen's Day", people: 300 }, base.eras[1]]
  crowd = List.filled_by(30, at => "140@{eras[0].label}:Inn {at}")
  svg = expect_true_markers(Brief { ..base, eras, river_name: "Alder" }, crowd)
  expect reading.Plan(svg).having("class", "outline").size == 30
  reading.expect_lines_that_can_be_followed(svg)
}

test "that holds where a long chronicle has enlarged the map" {
  svg = expect_true_markers(samples.request(List.filled(60, 50)), ["market:A", "market:B"])
  expect reading.Plan(svg).pixels_per_metre > 10.0
}

test "a picture with no directory has no markers" {
  svg = picture.drawn(town.grow(samples.request([300])))
  expect reading.markers(svg).is_empty() and reading.directory_lines(svg).is_empty()
}
