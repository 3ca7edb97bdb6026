import ./samples

test "each era has its own story" {
  told = entries(town.grow(samples.request([1200, 1210, 4000, 4000, 3000, 9000])))
  expect told.map(entry => entry.event) == [
    "Founded by the bridge, and walled",
    "Filled the gardens within its walls",
    "Spread across the river",
    "Had houses enough",
    "200 houses stood empty",
    "Outgrew its wall, and built another",
  ]
  expect told[5].totals() == "1,000 houses built, 1,800 standing"
}
