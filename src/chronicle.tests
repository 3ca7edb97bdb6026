import ./samples

test "each era has its own story" {
  told = chapters(town.grow(samples.request([1200, 1210, 4000, 4000, 3000, 9000])))
  expect told.map(chapter => chapter.event) == [
    "Founded by the bridge, and walled",
    "Filled the gardens within its walls",
    "Outgrew its wall, and crossed the river",
    "Had houses enough",
    "200 houses stood empty",
    "Outgrew its wall, and built another",
  ]
  expect told[5].totals() == "1,000 houses built, 1,800 standing"
}

test "an era that crosses the river and keeps the market's wall has only spread" {
  grown = town.grow(samples.request([1000, 1400]))
  expect grown.boroughs.map(home => home.walls.map(wall => wall.era)) == [[0], [1]]
  expect chapters(grown)[1].event == "Spread across the river"
}
