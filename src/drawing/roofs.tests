import colors
import ./reading { Element }

// Returns the colours of the two slopes of the roof that's drawn in the group at this position.
fn slopes(all: [Element], group: Int) -> List<Text> {
  all[group + 1..group + 3].map(each => "{each.get("fill")}")
}

// For each roof in the panel, counts the roofs on the map that share a colour with it, as a player
// would. Each count has to be the total beside that roof, and no roof on the map can be left over.
pub fn count_by_colour(svg: Str) -> List<Int> {
  all = reading.elements(svg)
  var shapes = Map<Text, List<Text>>(), counts = List<Int>()
  for at, each in all {
    if each.get("id").starts_with("roof-") { shapes["#{each.get("id")}"] = slopes(all, at) }
  }

  roofs = all.filter_map(each => copy try shapes.get(each.get("href")))
  for at, total in all {
    if not total.get("id").starts_with("totals-") or total.text.starts_with("0 ") { continue }
    swatch = all[..at].find_last_where(each => each.name == "g") else panic("it has a roof")
    colours = slopes(all, swatch)
    alike = roofs.filter(roof => roof.any(colour => colours.has(colour)))
    expect total.text.starts_with("{alike.size.with_commas()} house")
    expect alike.all(roof => roof == colours)
    counts.push(alike.size)
  }

  expect counts.sum() == roofs.size
  counts
}

// Measures in Oklab, where equal distances look about equal.
fn contrast(first: Str, second: Str) -> F64 {
  (a, b) = (
    colors.parse(first) else panic("it's a colour"),
    colors.parse(second) else panic("it's a colour"),
  )
  ((l1, a1, b1), (l2, a2, b2)) = (a.to_oklab(), b.to_oklab())
  (l1 - l2).hypot(a1 - a2).hypot(b1 - b2)
}

// Returns how far this roof is from the most alike of those before it.
fn distinctness(at: Size) -> F64 {
  own = palette[at]
  palette[..at]
      .map(other => contrast(own.lit, other.lit) + contrast(own.shaded, other.shaded))
      .min()
    else F64.infinity()
}

test "the later roofs are as easy to tell apart as the first eight" {
  expect palette.size == brief.most_building_eras
  least = List.filled_by(8, at => distinctness(at)).min() else panic("there are eight")
  for at in 8..palette.size { expect distinctness(at) > least }
}

test "the first eight roofs keep the colours that older plans have" {
  expect palette[..8].map(each => "{each.lit}{each.shaded}") == [
    "#e3bd62#b58a38", "#d9734e#a4472f", "#8c9fb3#5b6d84", "#b98a9c#875a70",
    "#7fae9b#4f7d6e", "#eba76c#c27838", "#9a8671#675443", "#d8d2c0#a09a88",
  ]
}

test "a derelict roof's holes are darker than any tiles, and leave most of them showing" {
  drawn = reading.elements(derelict(:gabled, palette[0]).text())
  [gaps] = drawn.filter(each => each.get("class") == "holes") else panic("it has holes")
  for tiles in palette {
    expect [tiles.lit, tiles.shaded].all(slope => contrast(gaps.get("fill"), slope) > 0.15)
  }

  expect contrast(gaps.get("fill"), "#000000") < 0.2
  expect gaps.lines().all(hole => hole.all(at => at.x.abs() < 3.0 and 0.0 < at.y < 10.0))
  expect 0.2 < gaps.lines().sum(hole => geometry.area(hole)) / 60.0 < 0.3
}
