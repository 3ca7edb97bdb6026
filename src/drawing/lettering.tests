import ../geometry { point }

test "a caption reads from left to right, and shrinks to fit its line" {
  westward = [point(28.0, 0.0), point(0.0, 0.0)]
  drawn = along(westward, Caption { text: "Tom & Sons", size: 20.0 }).text()
  expect drawn.contains("translate(14 0)rotate(0)") and drawn.contains(`font-size="5"`)
  expect drawn.contains(">Tom &amp; Sons<")
}
