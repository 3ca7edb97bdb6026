import ../geometry { point }

fn along(line: [Point], caption: Caption) -> Html { Label(line, caption).draw() }

test "a caption reads from left to right, and shrinks to fit its line" {
  westward = [point(28.0, 0.0), point(0.0, 0.0)]
  drawn = along(westward, Caption { text: "Tom & Sons", size: 20.0 }).text()
  expect drawn.contains("translate(14 0)rotate(0)") and drawn.contains(`font-size="4.14"`)
  expect drawn.contains(">Tom &amp; Sons<")
}

test "a caption is on the left of its line, whichever way it reads" {
  caption = Caption { text: "Ashby", size: 10.0, rise: 1.0 }
  eastward = [point(0.0, 0.0), point(50.0, 0.0)]
  expect along(eastward, caption).text().contains(`rotate(0)" y="-7"`)
  expect along(eastward.reversed(), caption).text().contains(`rotate(0)" y="13"`)
}

// The first two widths are Liberation Serif's bold. A Chinese character is as wide as its size.
test "a name in another script is given room too" {
  (name, width) = each(("ŒΩЖ", 2.79), ("éæßω", 2.453), ("東京都", 3.0))
  expect size_to_fit(name, 100.0, 100.0) * width <= 100.0
}
