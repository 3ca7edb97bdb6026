import colors
import ./reading

// Measures in Oklab, where equal distances look about equal.
fn contrast(first: Str, second: Str) -> F64 {
  (a, b) = (
    colors.parse(first) else panic("it's a colour"),
    colors.parse(second) else panic("it's a colour"),
  )
  ((l1, a1, b1), (l2, a2, b2)) = (a.to_oklab(), b.to_oklab())
  (l1 - l2).hypot(a1 - a2).hypot(b1 - b2)
}

// Returns how far this roof is from the most alike of those before it.
fn distinctness(at: Size) -> F64 {
  own = palette[at]
  palette[..at]
      .map(other => contrast(own.lit, other.lit) + contrast(own.shaded, other.shaded))
      .min()
    else F64.infinity()
}

test "the later roofs are as easy to tell apart as the first eight" {
  expect palette.size == brief.most_building_eras
  least = List.filled_by(8, at => distinctness(at)).min() else panic("there are eight")
  for at in 8..palette.size { expect distinctness(at) > least }
}

test "the first eight roofs keep the colours that older plans have" {
  expect palette[..8].map(each => "{each.lit}{each.shaded}") == [
    "#e3bd62#b58a38", "#d9734e#a4472f", "#8c9fb3#5b6d84", "#b98a9c#875a70",
    "#7fae9b#4f7d6e", "#eba76c#c27838", "#9a8671#675443", "#d8d2c0#a09a88",
  ]
}

test "a derelict roof's holes are darker than any tiles, and leave most of them showing" {
  drawn = reading.elements(derelict(:gabled, palette[0]).text())
  [gaps] = drawn.filter(each => each.get("class") == "holes") else panic("it has holes")
  for tiles in palette {
    expect [tiles.lit, tiles.shaded].all(slope => contrast(gaps.get("fill"), slope) > 0.15)
  }

  expect contrast(gaps.get("fill"), "#000000") < 0.2
  expect gaps.lines().all(hole => hole.all(at => at.x.abs() < 3.0 and 0.0 < at.y < 10.0))
  expect 0.2 < gaps.lines().sum(hole => geometry.area(hole)) / 60.0 < 0.3
}
