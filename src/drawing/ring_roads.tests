import ../brief { Brief, Era }
import ../geometry { distance }
import ../samples
import ./names
import ./picture { plan_of }
import ./reading { Plan }

// Each is at least 11 pixels, has a pale edge and is painted after every roof.
pub fn expect_legible_names(plan: Plan) {
  last_roof = plan.marks.find_last_where(mark => mark.get("href").starts_with("#roof-"))
    else panic("there's a house")
  for name in plan.wall_names() {
    expect plan.pixels(name) >= 11.0
    expect name.get("stroke") == "#f6eed8" and name.get("paint-order") == "stroke"
    expect plan.marks[last_roof..].has(name)
  }
}

test "any small town's old walls have names that can be read" (asked: samples.AnyRequest) {
  set_time_limit(120s)
  plan = plan_of(town.grow(asked.brief()))
  expect_legible_names(plan)
  for name in plan.wall_names() { names.expect_to_be_clear(plan, name) }
}

test "the names are enlarged in a town of 10,000 houses, but not in a larger one" {
  set_time_limit(120s)
  (people, is_enlarged) = each((50_000, true), (50_001, false))
  grown = town.grow(samples.request([3000, people]))
  pixels_per_metre = 1400.0 / grown.frame().size().x
  [ring] = lay_out(grown, pixels_per_metre, []) else panic("it has one old wall")
  expect (ring.label().size() * pixels_per_metre >= 11.0) == is_enlarged

  // Either way, it's written once.
  expect ring.draw_over_roofs().text().count("Wall of 0") == if is_enlarged { 1 } else { 0 }
  expect ring.draw(grown.network).text().contains("Wall of 0") != is_enlarged
}

test "a long name moves along its own wall, and stays small if it still has no room" {
  set_time_limit(120s)
  (repeats, large) = each((3, 6), (40, 0))
  base = samples.request([300, 1200, 3000, 5500, 9000])
  eras =
    base.eras.map(era => Era { ..era, label: "{"the Good Queen ".repeat(repeats)}{era.label}" })
  plan = plan_of(town.grow(Brief { ..base, eras }))
  for name in plan.wall_names() { names.expect_to_be_clear(plan, name) }

  set = plan.wall_names()
  expect set.size == 6
  expect set.count(name => plan.pixels(name) >= 11.0) == large
  for at, wall in plan.having("class", "old-wall") {
    expect wall.lines()[0].any(stone => distance(stone, set[at].place()) < 15.0)
  }
}

test "a name gives way to another that's in its place" {
  grown = town.grow(samples.request([300, 3000]))
  [usual] = lay_out(grown, 1.0, []).map(ring => ring.label()) else panic("it has one old wall")
  [moved] = lay_out(grown, 1.0, [usual]).map(ring => ring.label()) else panic("it has one old wall")
  expect moved.size() >= 11.0 and gap_between(moved.box(), usual.box()) > 0.0
}
