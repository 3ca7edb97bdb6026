// Tests the names on the map, and the key.
import server/scenarios { run_command }
import ../drawing/reading { Plan }
import ../drawing/river_name
import ../drawing/road_names
import ../geometry { Point }
import ../main { save, with_tool }
import ./towns { aldermouth, crossroads, lettered_eras, one_bank }

// Returns where each place's road leaves the map, going by the names, which have to be legible.
fn exits_to(plan: Plan, destinations: [Str]) -> List<Point> {
  expect destinations.all(place => plan.pixels(plan.name("to {place}")) >= 11.0)
  exits = destinations.map(place => road_names.exit_named(plan, "to {place}"))
  for at, exit in exits { expect not exits[..at].has(exit) }
  exits
}

test "the plan names its river, its roads and its old walls" with scenarios {
  with_tool(() => {
    svg = run_command(
      "--river W-E --river-name Alder --road S:Ashby --era 1100:300 --era 1300:3000"
    ).stdout
    for name in ["Alder", "to Ashby", "Wall of 1100"] { expect svg.contains(">{name}</text>") }
    expect not svg.contains("Wall of 1300</text>")
  })
}

test "the road that leaves the top of the map is named for Alby" with scenarios {
  with_tool(() => {
    plan = save(
      "--seed 11 --river W-E --road W:Northampton --road NW:Alby --road S:Canterbury"
        + " --road ESE:Winchester --era 1100:500"
    ).plan
    exits = exits_to(plan, ["Alby", "Northampton", "Canterbury", "Winchester"])
    expect exits[0].y < plan.view.low.y and exits[1].x < plan.view.low.x
  })
}

test "the outer of two roads across the river is named for Wolds" with scenarios {
  with_tool(() => {
    plan = save(
      "--river SSW-ESE --road WSW:Wolds --road SSE:Highcombe --road SE:Ely --road SW:York"
        + " --road ESE:Northampton --era 1100:500"
    ).plan
    exits = exits_to(plan, ["Wolds", "York", "Highcombe", "Ely", "Northampton"])
    expect exits[..2].all(exit => exit.x < plan.view.low.x) and exits[0].y < exits[1].y
  })
}

test "a long name for a city's narrow river can be read" with scenarios {
  set_time_limit(120s)
  limpopo = "The Great Grey-Green Limpopo"
  city = each(
    "--seed 294993 --river 272-92 --river-width 22 --road 201 --road 215"
      + " {lettered_eras([2690, 3324, 4358, 7595, 14122, 23518])}",
    "--seed 56 --river N-ESE --river-width 12 --road SE:York --road N:Ely --road W:Highcombe"
      + " --road SSW:Northampton --era 1100:1289 --era 1150:2013 --era 1200:3727 --era 1250:8636"
      + " --era 1300:17694",
  )
  with_tool(() => {
    plan = save("{city} --river-name '{limpopo}'").plan
    expect river_name.expect_whole_and_clear(plan, limpopo) >= 11.0
  })
}

test "a river's name with no space and no room is whole, in one line, at about 3 pixels"
    with scenarios {
  limpopo = "Limpopo".repeat(40)
  with_tool(() => {
    saved =
      save("--river W-E --river-width 5 --river-name {limpopo} --road S:Oxley --era 1100:3000")
    expect saved.report == "1100: 600 houses built, 600 standing\n"
    expect saved.plan.river_name().size == 1
    expect river_name.expect_whole_and_clear(saved.plan, limpopo).round() == 3.0
  })
}

test "with 10,001 houses, an old wall's name is written once, small and on its ring road"
    with scenarios {
  set_time_limit(120s)
  with_tool(() => {
    saved =
      save("--river W-E --road N:Alby --road SW:Tor --era 1100:3000 --era 1300:50001 --directory")
    expect saved.report.contains("1300: 9,401 houses built, 10,001 standing")
    name = saved.plan.name("Wall of 1100")
    expect saved.plan.pixels(name) < 11.0
    footings = saved.plan.having("class", "old-wall")[0].lines()[0]
    expect reading.distance_to(name.place(), footings) < 5.0
  })
}

test "the key has an old wall only for a town that outgrew one" with scenarios {
  set_time_limit(120s)
  (arguments, standing_walls, is_listed) = each(
    ("{aldermouth}", 2, true),
    ("{one_bank}", 1, false),
    ("{crossroads} --era 1100:1000 --era 1200:1200", 2, false),
  )
  with_tool(() => {
    saved = save(arguments)

    // A wall is drawn as a side to the land and a side to the river.
    expect saved.plan.having("class", "wall").size == 2 * standing_walls
    expect saved.key_has("Old wall, now a ring road") == is_listed
  })
}
