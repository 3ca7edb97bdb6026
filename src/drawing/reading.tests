// Reads a finished picture, for the tests to share. It knows only as much SVG as the plan uses.
// The rules that a picture has to keep are with the tests of each part of the drawing.
import ../geometry { Point, point }
import ./typeface

// `attributes` includes those that the element inherits. `ancestors` has the outermost first.
pub data Element { name: Text, attributes: Map<Text, Text>, ancestors: List<Text>, text: Text }

const inherited: List<Text> = ["fill", "stroke", "stroke-width", "paint-order"]

fn Element.new(tag: Str, text: Str, open: [Element]) -> Element {
  (name, rest) = tag.cut(' ')
  var attributes = Map<Text, Text>()
  if open.last() is some(parent) {
    for key in inherited {
      if parent.attributes.get(key) is some(value) { attributes[key] = value }
    }
  }

  parts = (rest else "").split('"').list()
  for at in 0..parts.size / 2 {
    attributes[parts[2 * at].trim().trim_suffix("=")] = parts[2 * at + 1]
  }

  Element { name, attributes, ancestors: open.map(each => each.name), text }
}

pub fn Element.get(self, key: Str) -> Str { @attributes.get(key) else "" }

// Returns the elements in the order that they're painted, and expects each to be closed.
pub fn elements(svg: Str) -> List<Element> {
  var all = List<Element>(), open = List<Element>()
  for piece in svg.split('<').list()[1..] {
    (tag, some(text)) = piece.cut('>') else panic("a tag has an end")
    if tag.strip_prefix("/") is some(name) {
      expect open.pop()?.name == "{name}"
      continue
    }

    element = Element(tag.trim_suffix("/"), text, open)
    if not tag.ends_with("/") { open.push(element) }
    all.push(element)
  }

  expect open.is_empty()
  all
}

// What's painted on the map, which is an svg element inside the page's.
pub data Plan { view: geometry.Bounds, pixels_per_metre: F64, marks: List<Element> }

pub fn Plan.new(svg: Str) -> Plan {
  all = elements(svg)
  [_, map] = all.filter(each => each.name == "svg") else panic("a page has one map")
  [x, y, width, height] = numbers(map.get("viewBox")) else panic("a view has four numbers")
  marks = all
    .filter(each => each.ancestors.count(name => name == "svg") == 2)
    .filter(each => not each.ancestors.has("defs"))

  // Only a repeated shape or a name may be moved, so a path is where its numbers say.
  expect marks.all(each => each.name is "use" | "text" or not each.attributes.has("transform"))
  Plan {
    view: geometry.Bounds { low: point(x, y), high: point(x + width, y + height) },
    pixels_per_metre: map.number("width") / width,
    marks,
  }
}

pub fn Plan.having(self, key: Str, value: Str) -> List<Element> {
  @marks.filter(each => each.name != "g" and each.get(key) == value)
}

fn numbers(text: Str) -> List<F64> {
  text.words().map(word => word.to_float() else panic("it isn't a number"))
}

pub fn Element.number(self, key: Str) -> F64 { numbers(@get(key))[0] }
pub fn Element.centre(self) -> Point { point(@number("cx"), @number("cy")) }

// Returns the numbers of one step of the element's transform, such as "translate".
pub fn Element.transform(self, step: Str) -> List<F64> {
  rest = @get("transform").cut_text("{step}(").1 else panic("the transform has that step")
  numbers(rest.cut(')').0)
}

pub fn Element.place(self) -> Point {
  [x, y] = @transform("translate") else panic("a place has two numbers")
  point(x, y)
}

// Returns the lines in a path.
pub fn Element.lines(self) -> List<List<Point>> {
  @get("d").split('M').list()[1..].map(line => {
    values = numbers(line.trim_suffix("Z"))
    List.filled_by(values.size / 2, at => point(values[2 * at], values[2 * at + 1]))
  })
}

// Returns the corners of a roof, with the two on its front wall first.
pub fn Element.roof_corners(self) -> List<Point> {
  m = @transform("matrix")
  corners: List<(F64, F64)> = [(-3.0, 0.0), (3.0, 0.0), (3.0, 10.0), (-3.0, 10.0)]
  corners.map(((x, y)) => point(m[0] * x + m[2] * y + m[4], m[1] * x + m[3] * y + m[5]))
}

pub fn Element.door(self) -> Point {
  corners = @roof_corners()
  corners[0].mix(corners[1], 0.5)
}

// Returns roughly the box that a name's letters fill, running clockwise.
pub fn box_round(name: Element) -> List<Point> {
  size = name.number("font-size")
  half = typeface.width(name.text, size) / 2.0
  (top, bottom) = (name.number("y") - 0.7 * size, name.number("y") + 0.1 * size)
  ahead = geometry.heading(name.transform("rotate")[0].to_radians())
  corners: List<(F64, F64)> = [(-half, top), (half, top), (half, bottom), (-half, bottom)]
  corners.map(((x, y)) => name.place() + ahead.scale(x) + ahead.perpendicular().scale(y))
}

pub fn middle_of(box: [Point]) -> Point { box[0].mix(box[2], 0.5) }

// Returns how far a name's box is from a line, which is 0 if they touch.
pub fn gap_to(box: [Point], line: [Point]) -> F64 {
  gaps = List.filled_by(line.size - 1, at => {
    piece = line[at..at + 2]
    if geometry.gap_between(box, piece) <= 0.0 { return 0.0 }
    geometry.shortest_line(box, piece).length()
  })

  gaps.min() else F64.infinity()
}

pub fn distance_to(target: Point, line: [Point]) -> F64 {
  List.filled_by(line.size - 1, at => geometry.side(line, at).distance_to(target)).min()
    else F64.infinity()
}

pub fn Plan.name(self, text: Str) -> Element {
  [name] = @marks.filter(mark => mark.text == text) else panic("a name is written once")
  name
}

pub fn Plan.pixels(self, name: Element) -> F64 { name.number("font-size") * @pixels_per_metre }

// Returns the lines of the river's name.
pub fn Plan.river_name(self) -> List<Element> { @having("fill", "#2f5560") }

pub fn Plan.wall_names(self) -> List<Element> {
  @marks.filter(mark => mark.text.starts_with("Wall of "))
}

pub fn Plan.wall_lines(self) -> List<List<Point>> {
  @having("class", "wall").flat_map(wall => wall.lines())
}

pub fn Plan.name_boxes(self) -> List<List<Point>> {
  @marks.filter(mark => mark.name == "text").map(name => box_round(name))
}

// Returns the outline of each name but these.
pub fn Plan.names_besides(self, names: [Element]) -> List<List<Point>> {
  others = @marks.filter(mark => mark.name == "text" and not names.has(mark))
  others.map(name => box_round(name)).map(box => box + [box[0]])
}

// Returns the land that's inside each standing wall, which is drawn in two parts.
pub fn Plan.enclosures(self) -> List<List<Point>> {
  @having("class", "wall").chunks(2).map(sides => sides.flat_map(side => side.lines()[0]))
}

pub fn Plan.roofs(self) -> List<Element> {
  @marks.filter(each => each.get("href").starts_with("#roof-"))
}

// Returns the course of each field track.
pub fn Plan.tracks(self) -> List<List<Point>> {
  @having("class", "track").flat_map(path => path.lines())
}

// Counts the ways that run off the map. This goes by colour, so that it sees all that's paved.
pub fn Plan.count_exits(self) -> Int {
  lines = @having("stroke", "#f6eed8").flat_map(path => path.lines())
  lines.count(line => @view.has(line[0]) and not @view.has(line[line.size - 1]))
}

// Returns the roofs on the map that have holes, which are painted after the slopes and the ridges.
pub fn derelict_roofs(svg: Str) -> List<Element> {
  all = elements(svg)
  var holed = Set<Text>()
  for at, each in all {
    if each.get("id").starts_with("roof-") and all[at + 4].get("class") == "holes" {
      _ = holed.add("#{each.get("id")}")
    }
  }

  Plan(svg).roofs().filter(roof => holed.has(roof.get("href")))
}

// Returns the lines of text in the key, which come between the last total and the compass.
pub fn key_lines(svg: Str) -> List<Element> {
  texts = elements(svg).filter(each => each.name == "text")
  total = texts.find_last_where(each => each.get("id").starts_with("totals-"))
    else panic("there's an era")
  north = texts.find_last_where(each => each.text == "N") else panic("there's a compass")
  copy texts[total + 1..north]
}
