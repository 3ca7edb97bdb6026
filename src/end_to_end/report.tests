// Tests what's printed on standard error.
import server/scenarios { run_command }
import ../drawing/listing
import ../main { with_tool }

table Letter      | text: Str {
  a               | "a"
  space           | " "
  line_feed       | "\n"
  carriage_return | "\r"
}

type Letters = List<Letter> where it.size <= 4
data PastedName { before: Letters, after: Letters }

fn PastedName.as_pasted(self) -> Text {
  (@before + [Letter.a] + @after).map(letter => letter.text).join("")
}

fn PastedName.with_spaces(self) -> Text {
  var text = @as_pasted().replace("\r", "\n")
  while text.contains("\n\n") { text = text.replace("\n\n", "\n") }
  text.replace("\n", " ")
}

fn report_with_names(era: Str, road: Str, place: Str) -> Text {
  run = run_command(
    "--river W-E --road 'S:{road}' --era '{era}:5' --era '{era}2:10' --place 'market@{era}:{place}'"
  )
  expect run.exit_code == 0
  run.stderr
}

test "it reports each era's houses" with scenarios {
  with_tool(() => {
    run = run_command("--river W-E --road N --era 1100:300 --era 1350:200 --era 1400:301")
    expect run.exit_code == 0
    expect run.stderr == """
      1100: 60 houses built, 60 standing
      1350: 0 houses built, 60 standing
      1400: 1 house built, 61 standing

      """
  })
}

test "a line break in a name is printed as a space" with scenarios {
  with_tool(() => {
    run = run_command(
      "--river W-E --road 'S:Long\nMelford' --era 'Old\nDays:300' --place 'market:The Gilded\r\nEel'"
    )
    expect run.exit_code == 0
    expect run.stderr == """
      Old Days: 60 houses built, 60 standing
      1. The Gilded Eel (Old Days)
      2. Market Square (Old Days)
      3. Long Melford Gate (Old Days)
      4. Glovers' Bridge (Old Days)
      5. St Alban's Church (Old Days)

      """
    expect listing.lines_in(run.stdout)[0] == "1. The Gilded Eel (Old Days)"
  })
}

test "each total and each entry takes one line, whatever the names" (
  era: PastedName,
  road: PastedName,
  place: PastedName,
) with scenarios {
  set_time_limit(120s)
  with_tool(() => {
    report = report_with_names(era.as_pasted(), road.as_pasted(), place.as_pasted())

    // It has two eras, and then the place, the market, a gate, a bridge and a church.
    expect report.count("\n") == 7 and not report.contains("\r")
    expect report == report_with_names(era.with_spaces(), road.with_spaces(), place.with_spaces())
  })
}
