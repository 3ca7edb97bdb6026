// Tests what the directory lists, and its markers.
import server/scenarios
import ../drawing/ring_roads
import ../geometry { distance }
import ../main { save, with_tool }
import ./towns { aldermouth, highgard, lettered_eras, shops }

const six_places: Text = "--place 'market:The Gilded Eel' --place 'SSW@1120:The Old Ferry Inn'"
  + " --place 'ssw:The Last Lantern' --place 'bridge@1230:Toll House'"
  + ` --place "church:The Sexton's" --place "anywhere@1230:Thieves' Den"`

// Returns the names of the bridges or the churches with their eras, but not their numbers.
fn named(lines: [Text], kind: Str) -> List<Text> {
  lines.filter(line => line.contains(" {kind} (")).map(line => "{line.cut(' ').1 else ""}")
}

test "roads that share a gate list it once, and one on an open bank has the bridge's"
    with scenarios {
  with_tool(() => {
    saved = save("--river W-E --road S:Oxley --road 190:Mere --road N --era 1100:300 --directory")
    lines = saved.directory()
    expect lines.size == 5
    expect lines[..3] == ["1. Market Square (1100)", "2. Oxley Gate (1100)", "3. North Gate (1100)"]
    expect lines[3].ends_with(" Bridge (1100)") and lines[4].ends_with(" Church (1100)")

    // The river is 36 metres wide, and the wall is just behind its shore.
    ends = saved.marked_points()
    expect distance(ends[2], ends[3]) < 25.0
  })
}

test "each gate has the era of its own bank's standing wall" with scenarios {
  with_tool(() => {
    eras = lettered_eras([1000, 1400, 900])
    lines = save("--river 280-80 --road 10 --road 140 --road 215 {eras} --directory").directory()
    expect lines[1..4] == ["2. North Gate (b)", "3. South-East Gate (a)", "4. South-West Gate (a)"]
  })
}

test "a gate drops the first word of The Salt Marsh, and its road's name keeps it" with scenarios {
  with_tool(() => {
    saved = save(
      "--river W-E --road 'S:The Salt Marsh' --household 7 --era 'Act I: Ashes:7001' --directory"
    )
    expect saved.entries[1] == "2. Salt Marsh Gate (Act I: Ashes)"
    expect saved.svg.count(">to The Salt Marsh<") == 1 and saved.plan.roofs().size == 1001
  })
}

test "Aldermouth has 18 entries, and its places are where they were asked for" with scenarios {
  set_time_limit(120s)
  with_tool(() => {
    saved = save("{aldermouth} {six_places}")
    lines = saved.directory()
    expect lines[..11] == [
      "1. The Gilded Eel (1120)",
      "2. The Old Ferry Inn (1120)",
      "3. The Last Lantern (1480)",
      "4. Toll House (1230)",
      "5. The Sexton's (1120)",
      "6. Thieves' Den (1230)",
      "7. Market Square (1120)",
      "8. Highcombe Gate (1480)",
      "9. Coast Gate (1480)",
      "10. Kingsferry Gate (1480)",
      "11. Ashby Gate (1480)",
    ]
    expect lines.size == 18
    expect named(lines[11..14], "Bridge").size == 3 and named(lines[14..], "Church").size == 4

    (plan, ends) = (saved.plan, saved.marked_points())
    innermost = plan.having("class", "old-wall")[0].lines()[0]
    expect innermost.any(stone => distance(stone, ends[1]) < 20.0)
    expect distance(ends[2], ends[9]) < 25.0

    // The way from the market to Toll House crosses both shores.
    (way, shores) = (geometry.Segment { from: ends[6], to: ends[3] }, plan.having("id", "water"))
    water = shores[0].lines()[0]
    expect List
        .filled_by(water.size, at => geometry.side(water, at))
        .count(shore => shore.crossing(way) is not none)
      == 2

    expect saved.svg.count(">Outgrew its wall, and crossed the river<") == 1
  })
}

test "in 1230 Aldermouth has the same dated places, bridges and churches, and other gates"
    with scenarios {
  set_time_limit(120s)
  with_tool(() => {
    in_1480 = save("{aldermouth} {six_places}")
    in_1230 = save("{aldermouth.cut_text(" --era 1350").0} {six_places}")
    for at in [1, 3, 5] { expect in_1230.outlines()[at] == in_1480.outlines()[at] }

    (early, late) = (in_1230.directory(), in_1480.directory())
    expect early[7..11] == [
      "8. Highcombe Gate (1230)",
      "9. Coast Gate (1230)",
      "10. Kingsferry Gate (1230)",
      "11. Ashby Gate (1230)",
    ]
    expect named(early, "Bridge") == named(late, "Bridge")[..1]
    expect named(early, "Church") == named(late, "Church")[..3]
  })
}

test "thirty places round a city's market can all be followed, and its walls' names read"
    with scenarios {
  set_time_limit(120s)
  with_tool(() => {
    saved = save("{highgard} {shops(30)}")
    lines = saved.directory()
    expect lines.size == 54 and lines[34] == "35. Tor Gate (1300)"
    expect ["Gate", "Bridge", "Church"].map(kind => named(lines, kind).size) == [4, 7, 12]
    expect Set.of(saved.outlines()).size == 30

    expect saved.plan.wall_names().size == 5
    ring_roads.expect_legible_names(saved.plan)
  })
}
