// Tests towns that have shrunk.
import server/scenarios
import ../drawing/gardens
import ../drawing/listing
import ../drawing/reading { Element, Plan }
import ../drawing/roofs
import ../geometry { Point, distance }
import ../main { save, with_tool }
import ./towns { fenwick, highgard, one_bank }

fn count_of_era(roofs: [Element], era: Int) -> Int {
  roofs.count(roof => roof.get("href").starts_with("#roof-{era}-"))
}

fn market_well(plan: Plan) -> Point {
  geometry.Bounds.around(plan.having("class", "market")[0].lines()[0]).middle()
}

fn count_across_the_river(plan: Plan, roofs: [Element]) -> Int {
  [_, _, river_side, land_side] = plan.having("class", "wall") else panic("both banks are walled")
  far_bank = river_side.lines()[0] + land_side.lines()[0]
  roofs.count(roof => geometry.contains(far_bank, roof.door()))
}

fn count_derelict_places(plan: Plan, derelict: [Element]) -> Int {
  middles = derelict.map(roof => geometry.Bounds.around(roof.roof_corners()).middle())
  plan.having("class", "outline").count(outline => {
    corners = outline.lines()[0]
    middles.any(middle => geometry.contains(corners, middle))
  })
}

test "296 people need all 60 houses, and 295 leave the farthest from the well" with scenarios {
  with_tool(() => {
    before = save(one_bank).plan
    (full, fewer) = (save("{one_bank} --era 1200:296"), save("{one_bank} --era 1200:295"))
    totals = "1200: 0 houses built, 60 standing"
    expect full.report.contains(totals) and fewer.report.contains(totals)
    expect full.derelict_roofs().is_empty() and full.plan == before

    [derelict] = fewer.derelict_roofs() else panic("one is empty")
    well = market_well(before)
    expect before.roofs().max_by(roof => distance(roof.door(), well))?.door() == derelict.door()
  })
}

test "after the plague, 320 of Fenwick's houses are derelict" with scenarios {
  with_tool(() => {
    saved = save("{fenwick} --era 1349:2600")
    expect saved.report.contains("1349: 0 houses built, 840 standing")
    derelict = saved.derelict_roofs()
    expect derelict.size == 320 and count_of_era(derelict, 2) == 320
    expect count_across_the_river(saved.plan, derelict) == 112
    expect saved.svg.contains(">320 houses stood empty<")
    expect roofs.count_by_colour(saved.svg) == [180, 660]
  })
}

test "after a worse plague, Fenwick's places are lived in, well inside the gate" with scenarios {
  with_tool(() => {
    wanted = "--place 'market:The Woolpack' --place 'E:The Last Lantern' --place anywhere:Alchemist"
    saved = save("{fenwick} --era 1349:800 {wanted}")
    expect saved.entries[1] == "2. The Last Lantern (1150)"
    (plan, derelict) = (saved.plan, saved.derelict_roofs())
    expect count_of_era(derelict, 1) == 29 and count_of_era(derelict, 2) == 651
    expect count_across_the_river(plan, derelict) == 165
    expect count_across_the_river(plan, plan.roofs()) == 165
    expect saved.outlines().size == 3 and count_derelict_places(plan, derelict) == 0

    [front, back, ..] = plan.having("class", "outline")[1].lines()[0] else panic("it has a front")
    expect listing.lines_in(saved.svg)[4] == "5. Ely Gate (1280)"
    expect (distance(front.mix(back, 0.5), saved.marked_points()[4]) - 119.0).abs() < 1.0
  })
}

test "a dated place stays by its gate after the plague, though its house is derelict"
    with scenarios {
  with_tool(() => {
    before = save("{fenwick} --place E@1280:Inn")
    expect before.entries[0] == "1. Inn (1280)" and before.derelict_roofs().is_empty()

    after = save("{fenwick} --era 1349:800 --place E@1280:Inn")
    expect after.entries[0] == "1. Inn (1280)" and after.outlines() == before.outlines()
    derelict = after.derelict_roofs()
    expect derelict.size == 680 and count_derelict_places(after.plan, derelict) == 1
  })
}

test "when Fenwick has partly recovered, 240 houses are derelict" with scenarios {
  with_tool(() => {
    saved = save("{fenwick} --era 1349:800 --era 1450:3000")
    expect saved.report.contains("1450: 0 houses built, 840 standing")
    derelict = saved.derelict_roofs()
    expect derelict.size == 240 and count_of_era(derelict, 2) == 240
  })
}

test "when Fenwick has fully recovered, its map is as it was before the plague" with scenarios {
  with_tool(() => {
    inn = "--place 'E:The Last Lantern'"
    before = save("{fenwick} {inn}")
    after = save("{fenwick} --era 1349:800 --era 1450:4200 {inn}")
    expect after.entries[0] == "1. The Last Lantern (1280)"
    expect after.derelict_roofs().is_empty() and after.plan == before.plan
    ends = after.marked_points()
    expect distance(ends[0], ends[2]) < 25.0
  })
}

test "3,800 of Highgard's houses are derelict, and its inn isn't" with scenarios {
  set_time_limit(120s)
  with_tool(() => {
    saved = save("{highgard} --place 'N:The Last Lantern'")
    expect saved.entries[0] == "1. The Last Lantern (1200)"
    derelict = saved.derelict_roofs()
    expect derelict.size == 3800 and count_derelict_places(saved.plan, derelict) == 0
    expect roofs.count_by_colour(saved.svg) == [600, 1200, 2600, 3600]
    expect saved.plan.having("fill", gardens.weeds).size == 3800
  })
}

test "a long decline enlarges the map, and the key has an old wall and an empty house"
    with scenarios {
  decline = List.filled_by(13, step => "--era {1010 + 10 * step}:{3000 - 100 * step}").join(" ")
  with_tool(() => {
    saved = save("--river W-E --road S:Oxley --era 1000:300 {decline}")
    expect saved.report.contains("1130: 0 houses built, 600 standing")
    expect saved.svg.contains(`<svg x="36" y="36" width="2268" height="2268"`)
    expect saved.derelict_roofs().size == 240
    expect saved.key_has("Old wall, now a ring road") and saved.key_has("Empty house")
  })
}
