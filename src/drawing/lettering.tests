import ../geometry { point }

fn along(line: [Point], caption: Caption) -> Html { Label(line, caption).draw() }

test "a caption reads from left to right, and shrinks to fit its line only when it's asked to" {
  westward = [point(28.0, 0.0), point(0.0, 0.0)]
  caption = Caption { text: "Tom & Sons", size: 20.0 }
  expect Label(westward, caption).size() == 20.0

  drawn = along(westward, caption.shrunk_to_fit(westward)).text()
  expect drawn.contains("translate(14 0)rotate(0)") and drawn.contains(`font-size="4.14"`)
  expect drawn.contains(">Tom &amp; Sons<")
}

test "a caption is on the left of its line, whichever way it reads" {
  caption = Caption { text: "Ashby", size: 10.0, rise: 1.0 }
  eastward = [point(0.0, 0.0), point(50.0, 0.0)]
  expect along(eastward, caption).text().contains(`rotate(0)" y="-7"`)
  expect along(eastward.reversed(), caption).text().contains(`rotate(0)" y="13"`)
}

// The first two widths are Liberation Serif's bold. A Chinese character is as wide as its size.
test "a name in another script is given room too" {
  (name, width) = each(("ŒΩЖ", 2.79), ("éæßω", 2.453), ("東京都", 3.0))
  expect size_to_fit(name, 100.0, 100.0) * width <= 100.0
}

test "a caption is broken at the space that's nearest to its middle" {
  (text, first, second) = each(
    ("The Great Grey-Green Limpopo", "The Great", "Grey-Green Limpopo"),
    (" River\n Alder ", "River", "Alder"),
    ("a b c Limpopo", "a b c", "Limpopo"),
    ("Limpopo a b c", "Limpopo", "a b c"),
  )
  expect Caption { text, size: 1.0 }.in_two_rows()
    == Caption { text: first, second_row: second, size: 1.0 }
  expect Caption { text: " Grey-Green ", size: 1.0 }.in_two_rows() is none
}

test "two rows straddle their line, and read downward whichever way it runs" {
  eastward = [point(0.0, 0.0), point(80.0, 0.0)]
  caption = Caption { text: "River", second_row: "Alder", size: 20.0 }
  label = all_along(each(eastward[..], eastward.reversed()[..]), 1.0, [caption])[0]
  [first, second] = label.draw().text().lines() else panic("it has two rows")
  expect first.contains(`y="-5.5"`) and first.contains(">River<")
  expect second.contains(`y="17.5"`) and second.contains(">Alder<")
}
