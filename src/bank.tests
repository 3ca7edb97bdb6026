import ./samples { AnyRiver }

test "a river that flows east has the south on its right" {
  flow = Flow { source: 270, mouth: 90 }
  expect side_of(flow, each(91, 180, 269)) == :right
  expect side_of(flow, each(271, 0, 89)) == :left
}

test "a place on a bank is dry, and reads back as it was given" (shape: AnyRiver, seed: Int) {
  river = River(samples.on_river(samples.request([100]), shape, seed), 1000.0)
  water = river.outline()
  for side in Side.all {
    bank = Bank(river, side)
    for radius in [15.0, 90.0, 600.0] {
      for share in [0.0, 0.3, 1.0] {
        place = bank.place(radius, share)
        expect not geometry.contains(water, place)
        expect bank.share_of(place).is_near(share, 1e-6)
      }
    }
  }
}
