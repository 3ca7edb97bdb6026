// Tests how the command reads its options, and where it puts the picture.
import server/scenarios { run_command }
import ../main { expect_refusal, with_tool }

test "a mistake in the request is explained, and nothing is drawn" with scenarios {
  (arguments, explanation) = each(
    ("--road N --era a:9", "--river is needed"),
    ("--river W-E --era a:9", "--road: give at least one"),
    ("--river W-E --road N", "--era: give at least one"),
    ("--river W-NW --road N --era a:9", "at least 90 degrees apart"),
    ("--river W-E --road N --road 5 --era a:9", "within 10 degrees"),
    ("--river W-E --road 355 --road 4 --era 1100:300", "within 10 degrees"),
    ("--river W-E --road up --era a:9", "has to be a direction"),
    ("--river W-E --road N --era a:0", "1 to 1000000 people"),
    ("--river W-E --road N --era a:9 --household 0", "--household"),
    ("--river W-E --road N --era a:9 --river-width 201", "--river-width"),
  )
  with_tool(() => expect_refusal(arguments, explanation))
}

test "it prints the picture, or saves the same one" with scenarios {
  with_tool(() => {
    arguments = "--river W-E --road N --era 1100:50"
    printed = run_command(arguments).stdout
    expect printed.starts_with("<svg ")
    expect run_command("{arguments} -o town.svg").stdout == ""
    expect scenarios.read_file("town.svg") == printed

    failed = run_command("{arguments} -o missing/town.svg")
    expect failed.exit_code == 1 and failed.stderr.contains("no such file or folder")
    expect failed.stdout == "" and failed.stderr.contains("missing/town.svg")
    expect scenarios.read_file("missing/town.svg") is none
  })
}
