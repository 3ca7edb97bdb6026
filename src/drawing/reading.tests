// Reads a finished picture, for the tests to share. It knows only as much SVG as the plan uses.
import ../geometry { Point, Segment, distance, point }
import ./typeface

// `attributes` includes those that the element inherits. `ancestors` has the outermost first.
pub data Element { name: Text, attributes: Map<Text, Text>, ancestors: List<Text>, text: Text }

const inherited: List<Text> = ["fill", "stroke", "stroke-width", "paint-order"]

fn Element.new(tag: Str, text: Str, open: [Element]) -> Element {
  (name, rest) = tag.cut(' ')
  var attributes = Map<Text, Text>()
  if open.last() is some(parent) {
    for key in inherited {
      if parent.attributes.get(key) is some(value) { attributes[key] = value }
    }
  }

  parts = (rest else "").split('"').list()
  for at in 0..parts.size / 2 {
    attributes[parts[2 * at].trim().trim_suffix("=")] = parts[2 * at + 1]
  }

  Element { name, attributes, ancestors: open.map(each => each.name), text }
}

pub fn Element.get(self, key: Str) -> Str { @attributes.get(key) else "" }

// Returns the elements in the order that they're painted, and expects each to be closed.
pub fn elements(svg: Str) -> List<Element> {
  var all = List<Element>(), open = List<Element>()
  for piece in svg.split('<').list()[1..] {
    (tag, some(text)) = piece.cut('>') else panic("a tag has an end")
    if tag.strip_prefix("/") is some(name) {
      expect open.pop()?.name == "{name}"
      continue
    }

    element = Element(tag.trim_suffix("/"), text, open)
    if not tag.ends_with("/") { open.push(element) }
    all.push(element)
  }

  expect open.is_empty()
  all
}

// What's painted on the map, which is an svg element inside the page's.
pub data Plan { view: geometry.Bounds, pixels_per_metre: F64, marks: List<Element> }

pub fn Plan.new(svg: Str) -> Plan {
  all = elements(svg)
  [_, map] = all.filter(each => each.name == "svg") else panic("a page has one map")
  [x, y, width, height] = numbers(map.get("viewBox")) else panic("a view has four numbers")
  marks = all
    .filter(each => each.ancestors.count(name => name == "svg") == 2)
    .filter(each => not each.ancestors.has("defs"))

  // Only a repeated shape or a name may be moved, so a path is where its numbers say.
  expect marks.all(each => each.name is "use" | "text" or not each.attributes.has("transform"))
  Plan {
    view: geometry.Bounds { low: point(x, y), high: point(x + width, y + height) },
    pixels_per_metre: map.number("width") / width,
    marks,
  }
}

pub fn Plan.having(self, key: Str, value: Str) -> List<Element> {
  @marks.filter(each => each.name != "g" and each.get(key) == value)
}

fn numbers(text: Str) -> List<F64> {
  text.words().map(word => word.to_float() else panic("it isn't a number"))
}

pub fn Element.number(self, key: Str) -> F64 { numbers(@get(key))[0] }
pub fn Element.centre(self) -> Point { point(@number("cx"), @number("cy")) }

// Returns the numbers of one step of the element's transform, such as "translate".
pub fn Element.transform(self, step: Str) -> List<F64> {
  rest = @get("transform").cut_text("{step}(").1 else panic("the transform has that step")
  numbers(rest.cut(')').0)
}

pub fn Element.place(self) -> Point {
  [x, y] = @transform("translate") else panic("a place has two numbers")
  point(x, y)
}

// Returns the lines in a path.
pub fn Element.lines(self) -> List<List<Point>> {
  @get("d").split('M').list()[1..].map(line => {
    values = numbers(line.trim_suffix("Z"))
    List.filled_by(values.size / 2, at => point(values[2 * at], values[2 * at + 1]))
  })
}

// Returns the corners of a roof, with the two on its front wall first.
pub fn Element.roof_corners(self) -> List<Point> {
  m = @transform("matrix")
  corners: List<(F64, F64)> = [(-3.0, 0.0), (3.0, 0.0), (3.0, 10.0), (-3.0, 10.0)]
  corners.map(((x, y)) => point(m[0] * x + m[2] * y + m[4], m[1] * x + m[3] * y + m[5]))
}

pub fn Element.door(self) -> Point {
  corners = @roof_corners()
  corners[0].mix(corners[1], 0.5)
}

// Returns roughly the box that a name's letters fill, running clockwise.
pub fn box_round(name: Element) -> List<Point> {
  size = name.number("font-size")
  half = typeface.width(name.text, size) / 2.0
  (top, bottom) = (name.number("y") - 0.7 * size, name.number("y") + 0.1 * size)
  ahead = geometry.heading(name.transform("rotate")[0].to_radians())
  corners: List<(F64, F64)> = [(-half, top), (half, top), (half, bottom), (-half, bottom)]
  corners.map(((x, y)) => name.place() + ahead.scale(x) + ahead.perpendicular().scale(y))
}

pub fn middle_of(box: [Point]) -> Point { box[0].mix(box[2], 0.5) }

// Returns how far a name's box is from a line, which is 0 if they touch.
pub fn gap_to(box: [Point], line: [Point]) -> F64 {
  gaps = List.filled_by(line.size - 1, at => {
    piece = line[at..at + 2]
    if geometry.gap_between(box, piece) <= 0.0 { return 0.0 }
    geometry.shortest_line(box, piece).length()
  })

  gaps.min() else F64.infinity()
}

pub fn distance_to(target: Point, line: [Point]) -> F64 {
  List.filled_by(line.size - 1, at => geometry.side(line, at).distance_to(target)).min()
    else F64.infinity()
}

// From the middle of a road to the outside of its dark edge.
pub const half_a_road = 3.4

pub fn Plan.name(self, text: Str) -> Element {
  [name] = @marks.filter(mark => mark.text == text) else panic("a name is written once")
  name
}

pub fn Plan.pixels(self, name: Element) -> F64 { name.number("font-size") * @pixels_per_metre }

// Returns where the road that's nearest to a name leaves the map. The name has to be off the rest.
pub fn Plan.exit_named(self, text: Str) -> Point {
  box = box_round(@name(text))
  roads = @having("class", "road").flat_map(path => path.lines())
  nearest = roads.min_by(road => distance_to(middle_of(box), road)) else panic("there's a road")
  expect roads.all(road => road == nearest or gap_to(box, road) > half_a_road)
  nearest.first_where(at => not @view.has(at)) else panic("a road leaves the map")
}

// Returns the lines of the river's name.
pub fn Plan.river_name(self) -> List<Element> { @having("fill", "#2f5560") }

// The whole name is on the map, by the river, and clear of other names, roofs, walls and bridges.
// Returns its size in pixels.
pub fn Plan.expect_clear_river_name(self, text: Str) -> F64 {
  lines = @river_name()
  expect 1 <= lines.size <= 2 and lines.map(line => line.text).join(" ") == text
  expect lines.map(line => line.number("y")).is_sorted()

  water = @having("id", "water")[0].lines()[0]
  stones = @having("stroke", "#3d342c") + @having("stroke", "#4a4036")
  for line in lines {
    (box, size) = (box_round(line), line.number("font-size"))
    expect box.all(corner => @view.has(corner)) and size == lines[0].number("font-size")
    expect geometry.contains(water, middle_of(box))
      or distance_to(middle_of(box), water) < 10.0 + 2.0 * size + 0.1 * distance(box[0], box[1])
    for other in @marks.filter(mark => mark.name == "text" and mark != line) {
      expect geometry.gap_between(box, box_round(other)) > 0.0
    }

    expect @roofs().all(roof => not geometry.contains(box, roof.door()))
    for stone in stones {
      edge = stone.number("stroke-width") / 2.0
      if stone.name == "circle" {
        expect distance_to(stone.centre(), box + [box[0]]) > stone.number("r") + edge
      } else if stone.name == "path" {
        expect stone.lines().all(course => gap_to(box, course) > edge)
      }
    }
  }

  @pixels(lines[0])
}

pub fn Plan.wall_names(self) -> List<Element> {
  @marks.filter(mark => mark.text.starts_with("Wall of "))
}

// Each is at least 11 pixels, has a pale edge and is painted after every roof.
pub fn Plan.expect_legible_wall_names(self) {
  last_roof = @marks.find_last_where(mark => mark.get("href").starts_with("#roof-"))
    else panic("there's a house")
  for name in @wall_names() {
    expect name.number("font-size") * @pixels_per_metre >= 11.0
    expect name.get("stroke") == "#f6eed8" and name.get("paint-order") == "stroke"
    expect @marks[last_roof..].has(name)
  }
}

pub fn Plan.wall_lines(self) -> List<List<Point>> {
  @having("class", "wall").flat_map(wall => wall.lines())
}

// Returns the outline of each name but these.
pub fn Plan.names_besides(self, names: [Element]) -> List<List<Point>> {
  others = @marks.filter(mark => mark.name == "text" and not names.has(mark))
  others.map(name => box_round(name)).map(box => box + [box[0]])
}

// Returns the land that's inside each standing wall, which is drawn in two parts.
pub fn Plan.enclosures(self) -> List<List<Point>> {
  @having("class", "wall").chunks(2).map(sides => sides.flat_map(side => side.lines()[0]))
}

pub fn Plan.roofs(self) -> List<Element> {
  @marks.filter(each => each.get("href").starts_with("#roof-"))
}

// Returns the course of each field track.
pub fn Plan.tracks(self) -> List<List<Point>> {
  @having("class", "track").flat_map(path => path.lines())
}

// A track's round end and its dark edge reach 1.7 metres beyond its course.
pub fn Plan.expect_tracks_to_end_inside(self) {
  inside = @view.grown(-(20.0 + 1.7))
  for track in @tracks() { expect track.all(at => inside.has(at)) }
}

// Counts the ways that run off the map. This goes by colour, so that it sees all that's paved.
pub fn Plan.count_exits(self) -> Int {
  lines = @having("stroke", "#f6eed8").flat_map(path => path.lines())
  lines.count(line => @view.has(line[0]) and not @view.has(line[line.size - 1]))
}

// Returns the colours of the two slopes of the roof that's drawn in the group at this position.
fn slopes(all: [Element], group: Int) -> List<Text> {
  all[group + 1..group + 3].map(each => "{each.get("fill")}")
}

// For each roof in the panel, counts the roofs on the map that share a colour with it, as a player
// would. Each count has to be the total beside that roof, and no roof on the map can be left over.
pub fn roofs_by_colour(svg: Str) -> List<Int> {
  all = elements(svg)
  var shapes = Map<Text, List<Text>>(), counts = List<Int>()
  for at, each in all {
    if each.get("id").starts_with("roof-") { shapes["#{each.get("id")}"] = slopes(all, at) }
  }

  roofs = all.filter_map(each => copy try shapes.get(each.get("href")))
  for at, total in all {
    if not total.get("id").starts_with("totals-") or total.text.starts_with("0 ") { continue }
    swatch = all[..at].find_last_where(each => each.name == "g") else panic("it has a roof")
    colours = slopes(all, swatch)
    alike = roofs.filter(roof => roof.any(colour => colours.has(colour)))
    expect total.text.starts_with("{alike.size.with_commas()} house")
    expect alike.all(roof => roof == colours)
    counts.push(alike.size)
  }

  expect counts.sum() == roofs.size
  counts
}

// Returns the roofs on the map that have holes, which are painted after the slopes and the ridges.
pub fn derelict_roofs(svg: Str) -> List<Element> {
  all = elements(svg)
  var holed = Set<Text>()
  for at, each in all {
    if each.get("id").starts_with("roof-") and all[at + 4].get("class") == "holes" {
      _ = holed.add("#{each.get("id")}")
    }
  }

  Plan(svg).roofs().filter(roof => holed.has(roof.get("href")))
}

// Returns the lines of text in the key, which come between the last total and the compass.
pub fn key_lines(svg: Str) -> List<Element> {
  texts = elements(svg).filter(each => each.name == "text")
  total = texts.find_last_where(each => each.get("id").starts_with("totals-"))
    else panic("there's an era")
  north = texts.find_last_where(each => each.text == "N") else panic("there's a compass")
  copy texts[total + 1..north]
}

// Returns the directory's entries, which have to be below the map and on the page.
pub fn directory_lines(svg: Str) -> List<Text> {
  all = elements(svg)
  [page, map] = all.filter(each => each.name == "svg") else panic("a page has one map")
  [panel] = all.filter(each => each.get("id") == "directory") else return []
  expect panel.place().y > map.number("y") + map.number("height")
  entries = all.filter(each => each.get("class") == "entry")
  expect entries.all(entry => panel.place().y + entry.number("y") + 20.0 < page.number("height"))
  entries.map(entry => {
    entry.text.replace("&lt;", "<").replace("&gt;", ">").replace("&#39;", "'").replace("&amp;", "&")
  })
}

// All of this is in the map's metres. `end` is the far end of the marker's line.
pub data Marker { text: Text, centre: Point, radius: F64, end: Point }

pub fn Marker.line(self) -> Segment { Segment { from: @centre, to: @end } }

// Each has to have one line, and a number of at least 12 pixels that fits on it.
pub fn markers(svg: Str) -> List<Marker> {
  (all, plan) = (elements(svg), Plan(svg))
  [_, map] = all.filter(each => each.name == "svg") else panic("a page has one map")
  (corner, scale) = (point(map.number("x"), map.number("y")), 1.0 / plan.pixels_per_metre)
  leaders = all.filter(each => each.get("class") == "leader").flat_map(each => each.lines())
  var found = List<Marker>()
  for at, disc in all {
    if disc.get("class") != "marker" { continue }
    (figures, size) = (all[at + 1], all[at + 1].number("font-size"))
    expect size >= 12.0 and figures.get("fill") != disc.get("fill")
    expect typeface.width(figures.text, size) < 1.5 * disc.number("r")
    expect distance(point(figures.number("x"), figures.number("y") - size / 3.0), disc.centre())
      < 1.0
    [[_, end]] = leaders.filter(line => line[0] == disc.centre()) else panic("it has one line")
    found.push(Marker {
      text: figures.text,
      centre: plan.view.low + (disc.centre() - corner).scale(scale),
      radius: scale * (disc.number("r") + disc.number("stroke-width") / 2.0),
      end: plan.view.low + (end - corner).scale(scale),
    })
  }

  expect found.size == leaders.size
  found
}

// Returns how far a marker is from a shape, which is negative if it covers any of it.
fn Marker.gap_to(self, shape: [Point]) -> F64 {
  if geometry.contains(shape, @centre) { return -@radius }
  gaps = List.filled_by(shape.size, at => geometry.side(shape, at).distance_to(@centre))
  (gaps.min() else panic("a shape has sides")) - @radius
}

fn Plan.name_boxes(self) -> List<List<Point>> {
  @marks.filter(mark => mark.name == "text").map(name => box_round(name))
}

// Each entry has one marker. It's on the map, and covers no other, no name and no place's roof.
pub fn expect_clear_markers(svg: Str) {
  (plan, all) = (Plan(svg), markers(svg))
  expect all.map(each => each.text) == directory_lines(svg).map(line => "{line.cut('.').0}")
  (names, outlines) = (plan.name_boxes(), plan.having("class", "outline"))
  for at, each in all {
    expect each.text == "{at + 1}" and plan.view.grown(-each.radius).has(each.centre)
    expect all[..at].all(other => distance(other.centre, each.centre) > other.radius + each.radius)
    expect names.all(name => each.gap_to(name) > 0.0)
    expect outlines.all(roof => each.gap_to(roof.lines()[0]) > roof.number("stroke-width") / 2.0)
  }
}

// No line crosses another or a name, runs under another marker or passes through another's end.
pub fn expect_lines_that_can_be_followed(svg: Str) {
  (plan, all) = (Plan(svg), markers(svg))
  names = plan.name_boxes()
  for each in all {
    expect names.all(name => geometry.gap_between(name, [each.centre, each.end]) > 0.0)
    for other in all.filter(other => other != each) {
      expect each.line().crossing(other.line()) is none
      expect each.line().distance_to(other.centre) > other.radius
      expect each.line().distance_to(other.end) * plan.pixels_per_metre > 1.0
    }
  }
}
