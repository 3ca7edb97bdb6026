import ../brief { Brief, Population }
import ../samples
import ./picture
import ./reading { Plan }
import ./typeface

fn expect_title_to_fit(name: Str) {
  [_, set] = reading.elements(title(name).text()).filter(each => each.name == "text")
    else panic("a title has two lines")
  expect typeface.width(name, set.number("font-size")) <= width
}

// The era's name and its population share a line, and are set from its two ends.
fn expect_era_to_fit(label: Str, people: Int) {
  told = Chapter { label, people, built: 0, standing: 0, event: "" }
  drawn = chapter(0, told, none).text()
  [name, count, ..] = reading.elements(drawn).filter(each => each.name == "text")
    else panic("a chapter has a name and a population")
  name_end = name.number("x") + typeface.width(label, name.number("font-size"))
  expect name_end < count.number("x") - typeface.width(count.text, count.number("font-size"))
}

test "a title in capitals stays on the page" { expect_title_to_fit("WOLVERHAMPTON") }

test "an era's name in capitals stays clear of its population" {
  expect_era_to_fit("WORMWOOD MOON", 30_000)
}

test "any name fits its place" (name: samples.AnyName, people: Population) {
  expect_title_to_fit(name.text())
  expect_era_to_fit(name.text(), people)
}

test "a key with an empty house is clear of the longest chronicle, and of the compass" {
  grown = town.grow(samples.request(List.filled(9, 50) + [20]))
  height = least_height(grown)
  all = reading.elements(draw(grown, height, 1.0).text())
  [.., last_era, key_top, _, rose, scale] = all.filter(
    each => each.name == "g" and each.get("transform").starts_with("translate")
  ) else panic("the panel has those parts")
  [line] = all.filter(each => each.text == "Empty house") else panic("the key has it once")
  expect key_top.place().y >= last_era.place().y + chapter_height
  expect line.number("y") + 40.0 < rose.place().y - 100.0
  expect key_top.place().y + scale.place().y + 40.0 < height
}

// The key has to list just what's on the map, with no hole between its lines.
fn expect_true_key(request: Brief) {
  svg = picture.drawn(town.grow(request))
  plan = Plan(svg)
  features = [
    ("Standing wall and tower", plan.having("class", "wall")),
    ("Old wall, now a ring road", plan.having("class", "old-wall")),
    ("Church", plan.having("href", "#church")),
    ("Market square", plan.having("class", "market")),
    ("Empty house", reading.derelict_roofs(svg)),
  ]
  lines = reading.key_lines(svg)
  expect lines.map(line => line.text)
    == features.filter(((_, marks)) => not marks.is_empty()).map(((name, _)) => "{name}")
  for at in 1..lines.size {
    expect 36.0 <= lines[at].number("y") - lines[at - 1].number("y") <= 44.0
  }
}

test "any key lists what's on its map, and nothing else" (asked: samples.AnyRequest) {
  set_time_limit(120s)
  expect_true_key(asked.brief())
}

test "the key has an old wall that's on only one bank, whichever that is" {
  set_time_limit(120s)
  (request, old_walls) =
    each((samples.request([300, 3000]), [1, 0]), (samples.request([1000, 1400, 1800]), [0, 1]))
  expect town.grow(request).boroughs.map(home => home.old_walls().size) == old_walls[..]
  expect_true_key(request)
}

test "the key has an empty house only if the last era does, with an old wall or without" {
  set_time_limit(120s)
  (first, last) = (each(300, 3000), each(295, 3000))
  expect_true_key(samples.request([first, 100, 3000, last]))
}
