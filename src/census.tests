fn eras_of(populations: [Population]) -> List<Era> {
  populations.map(people => Era { label: "era", people })
}

test "each era builds for its newcomers" {
  expect houses_built(eras_of([1000, 2501, 2505]), 5) == [200, 301, 0]
  expect houses_built(eras_of([1]), 100) == [1]
}

test "houses that a plague emptied are filled before more are built" {
  expect houses_built(eras_of([1000, 400, 900, 1100]), 5) == [200, 0, 0, 20]
}
