// These tests run the real main on a simulated machine.
import server/scenarios { CommandResult, run_command }
import ./drawing/reading { Plan }

fn with_tool(scene: fn()) { scenarios.run(main, autostart: false, scene) }

test "it reports each era's houses" with scenarios {
  with_tool(() => {
    run = run_command("--river W-E --road N --era 1100:300 --era 1350:200 --era 1400:301")
    expect run.exit_code == 0
    expect run.stderr == """
      1100: 60 houses built, 60 standing
      1350: 0 houses built, 60 standing
      1400: 1 house built, 61 standing

      """
  })
}

test "a mistake in the request is explained, and nothing is drawn" with scenarios {
  (arguments, explanation) = each(
    ("--road N --era a:9", "--river is needed"),
    ("--river W-E --era a:9", "--road: give at least one"),
    ("--river W-E --road N", "--era: give at least one"),
    ("--river W-NW --road N --era a:9", "at least 90 degrees apart"),
    ("--river W-E --road N --road 5 --era a:9", "within 10 degrees"),
    ("--river W-E --road up --era a:9", "has to be a direction"),
    ("--river W-E --road N --era a:0", "1 to 1000000 people"),
    ("--river W-E --road N --era a:9 --household 0", "--household"),
    ("--river W-E --road N --era a:9 --river-width 201", "--river-width"),
  )
  with_tool(() => {
    run = run_command(arguments)
    expect run.exit_code == 2 and run.stdout == ""
    expect run.stderr.contains(explanation)
  })
}

test "it prints the picture, or saves the same one" with scenarios {
  with_tool(() => {
    arguments = "--river W-E --road N --era 1100:50"
    printed = run_command(arguments).stdout
    expect printed.starts_with("<svg ")
    expect run_command("{arguments} -o town.svg").stdout == ""
    expect scenarios.read_file("town.svg") == printed

    failed = run_command("{arguments} -o missing/town.svg")
    expect failed.exit_code == 1 and failed.stderr.contains("no such file or folder")
  })
}

test "the plan names its river, its roads and its old walls" with scenarios {
  with_tool(() => {
    svg = run_command(
      "--river W-E --river-name Alder --road S:Ashby --era 1100:300 --era 1300:3000"
    ).stdout
    for name in ["Alder", "to Ashby", "Wall of 1100"] { expect svg.contains(">{name}</text>") }
    expect not svg.contains("Wall of 1300</text>")
  })
}

// Returns the picture that a sound request saves. In every one, the tracks have to end inside.
fn saved_picture(arguments: Str) -> Text {
  run = run_command("{arguments} -o town.svg")
  expect run.exit_code == 0 and run.stdout == ""
  svg = scenarios.read_file("town.svg") else panic("the picture was saved")
  Plan(svg).expect_tracks_to_end_inside()
  svg
}

const aldermouth: Text = "--name Aldermouth --river NW-E --river-name 'River Alder'"
  + " --road N:Highcombe --road 'SE:the Coast' --road SSW:Kingsferry --road WSW:Ashby"
  + " --era 1120:1200 --era 1230:3600 --era 1350:2400 --era 1480:8500"

const one_bank: Text = "--river W-E --road S:Oxley --era 1100:300"

test "four roads leave Aldermouth, and its two tracks end among the fields" with scenarios {
  set_time_limit(120s)
  with_tool(() => {
    plan = Plan(saved_picture(aldermouth))
    expect plan.count_exits() == 4 and plan.tracks().size == 2
  })
}

test "a bridge to a bank with no road leads to a track, which ends inside the map" with scenarios {
  with_tool(() => {
    plan = Plan(saved_picture(one_bank))
    expect plan.count_exits() == 1 and plan.tracks().size == 1
  })
}

const crossroads: Text = "--river N-S --road E:Ashby --road W:Kingsferry"

// Returns the options for eras named a, b, c and so on.
fn lettered_eras(populations: [Int]) -> Text {
  List.filled_by(populations.size, at => "--era {Char(u8(97 + at))}:{populations[at]}").join(" ")
}

fn steady_growth(eras: Size, step: Int) -> Text {
  lettered_eras(List.filled_by(eras, at => step * (at + 1)))
}

fn roofs_at_crossroads(arguments: Str) -> List<Int> {
  reading.roofs_by_colour(saved_picture("{crossroads} {arguments}"))
}

test "ten eras that build have ten roof colours" with scenarios {
  set_time_limit(120s)
  with_tool(() => {
    eras = "--era 1:1000 --era 2:1200 --era 3:1400 --era 4:1700 --era 5:2000 --era 6:2400"
      + " --era 7:2800 --era 8:3300 --era 9:4000 --era 10:5000"
    expect roofs_at_crossroads(eras) == [200, 40, 40, 60, 60, 80, 80, 100, 140, 200]
  })
}

test "sixteen eras that build have sixteen roof colours" with scenarios {
  set_time_limit(120s)
  with_tool(() => {
    expect roofs_at_crossroads(steady_growth(16, 500)) == List.filled(16, 100)
  })
}

test "seventeen eras that build are refused, and nothing is printed or saved" with scenarios {
  out = each("", " -o town.svg")
  with_tool(() => {
    run = run_command("{crossroads} {steady_growth(17, 100)}{out}")
    expect run.exit_code == 2 and run.stdout == "" and run.stderr.contains("16")
    expect scenarios.read_file("town.svg") is none
  })
}

test "an era that builds nothing takes no colour, even after the sixteenth" with scenarios {
  set_time_limit(120s)
  with_tool(() => {
    eras = lettered_eras([100, 200, 150] + List.filled_by(14, at => 300 + 100 * at) + [1600])
    expect roofs_at_crossroads(eras) == List.filled(16, 20)
  })
}

test "an era whose newcomers fit in the standing houses takes no colour" with scenarios {
  with_tool(() => {
    expect roofs_at_crossroads("--household 100 {steady_growth(17, 50)}") == List.filled(9, 1)
  })
}

// Each era brings this many people, or loses them.
type Newcomers = Int where -3 <= it <= 12
type LongHistory = List<Newcomers> where 12 <= it.size <= 26
type SmallHousehold = Household where it <= 4

test "any history's roofs add up by colour, or else too many of its eras build" (
  history: LongHistory,
  household: SmallHousehold,
) with scenarios {
  set_time_limit(120s)
  var populations = List<Int>(), totals = List<Int>(), people = 100
  for change in history {
    people += change
    populations.push(people)
    built = people.ceil_div(household) - totals.sum()
    if built > 0 { totals.push(built) }
  }

  with_tool(() => {
    arguments = "--household {household} {lettered_eras(populations)}"
    if totals.size <= 16 {
      expect roofs_at_crossroads(arguments) == totals
    } else {
      run = run_command("{crossroads} {arguments}")
      expect run.exit_code == 2 and run.stdout == "" and run.stderr.contains("16")
    }
  })
}

test "the key has an old wall only for a town that outgrew one" with scenarios {
  set_time_limit(120s)
  (arguments, standing_walls, is_listed) = each(
    ("{aldermouth}", 2, true),
    ("{one_bank}", 1, false),
    ("{crossroads} --era 1100:1000 --era 1200:1200", 2, false),
  )
  with_tool(() => {
    svg = saved_picture(arguments)

    // A wall is drawn as a side to the land and a side to the river.
    expect Plan(svg).having("class", "wall").size == 2 * standing_walls
    expect reading.key_lines(svg).any(line => line.text == "Old wall, now a ring road") == is_listed
  })
}

// Returns the lines that follow the totals. The picture has to have the same ones.
fn directory_of(arguments: Str) -> List<Text> {
  run = run_command("{arguments} -o town.svg")
  expect run.exit_code == 0 and run.stdout == ""
  lines = run.stderr.lines()[arguments.count("--era ")..].map(line => "{line}")
  svg = scenarios.read_file("town.svg") else panic("the picture was saved")
  expect reading.directory_lines(svg) == lines
  lines
}

test "roads that share a gate list it once, and one on an open bank has the bridge's"
    with scenarios {
  with_tool(() => {
    lines =
      directory_of("--river W-E --road S:Oxley --road 190:Mere --road N --era 1100:300 --directory")
    expect lines.size == 5
    expect lines[..3] == ["1. Market Square (1100)", "2. Oxley Gate (1100)", "3. North Gate (1100)"]
    expect lines[3].ends_with(" Bridge (1100)") and lines[4].ends_with(" Church (1100)")
  })
}

test "each gate has the era of its own bank's standing wall" with scenarios {
  with_tool(() => {
    lines = directory_of(
      "--river 280-80 --road 10 --road 140 --road 215 {lettered_eras([1000, 1400, 900])} --directory"
    )
    expect lines[1..4] == ["2. North Gate (b)", "3. South-East Gate (a)", "4. South-West Gate (a)"]
  })
}

const two_houses: Text = "--river W-E --road S:Oxley --era a:5 --era b:10"
  + " --place 'market:Hob & Nob: <Ales>' --place 180@b:Smithy"

fn shops(count: Size) -> Text {
  List.filled_by(count, at => "--place 'market:Shop {at + 1}'").join(" ")
}

test "a dated place chooses first, though it's listed in its turn" with scenarios {
  with_tool(() => {
    expect directory_of(two_houses)[..3]
      == ["1. Hob & Nob: <Ales> (a)", "2. Smithy (b)", "3. Market Square (a)"]
  })
}

test "a place that can't be had is refused by name, and nothing is printed or saved"
    with scenarios {
  set_time_limit(120s)
  (arguments, explanation) = each(
    ("{two_houses} --place anywhere:Mill", `"anywhere:Mill": no free house`),
    ("{aldermouth} --place market@1350:Pesthouse", `"market@1350:Pesthouse": no free house`),
    ("{one_bank} --place E:Stables", `"E:Stables": no road`),
    ("{one_bank} --place 'market: '", `"market: ": it needs a name`),
    ("{one_bank} --place castle:Keep", `"castle:Keep": WHERE has to be`),
    ("{one_bank} --place market@1200:Inn", `"market@1200:Inn": ERA has to be`),
    ("{one_bank} --era 1100:400 --place market@1100:Inn", `"market@1100:Inn": ERA has to be`),
    ("{one_bank} {shops(31)}", "--place: give at most 30"),
  )
  out = each("", " -o town.svg")
  with_tool(() => {
    run = run_command("{arguments}{out}")
    expect run.exit_code == 2 and run.stdout == "" and run.stderr.contains(explanation)
    expect scenarios.read_file("town.svg") is none
  })
}
