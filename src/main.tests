// Runs the real main on a simulated machine. The tests that do so are in end_to_end/, by subject.
import server/scenarios { run_command }
import ./drawing/listing
import ./drawing/markers
import ./drawing/reading { Element, Plan }
import ./drawing/rules
import ./geometry { Point }

pub fn with_tool(scene: fn()) { scenarios.run(main, autostart: false, scene) }

// `report` is all of standard error, and `entries` are its lines that follow the totals.
pub data Saved { svg: Text, plan: Plan, report: Text, entries: List<Text> }

// Runs a sound request. In every picture, the tracks have to end inside.
pub fn save(arguments: Str) -> Saved {
  run = run_command("{arguments} -o town.svg")
  expect run.exit_code == 0 and run.stdout == ""
  svg = scenarios.read_file("town.svg") else panic("the picture was saved")
  plan = Plan(svg)
  rules.expect_tracks_to_end_inside(plan)
  entries = run.stderr.lines()[arguments.count("--era ")..].map(line => "{line}")
  Saved { svg, plan, report: run.stderr, entries }
}

// The mistake has to be explained, with nothing printed or saved.
pub fn expect_refusal(arguments: Str, explanation: Str) {
  for out in ["", " -o refused.svg"] {
    run = run_command("{arguments}{out}")
    expect run.exit_code == 2 and run.stdout == "" and run.stderr.contains(explanation)
    expect scenarios.read_file("refused.svg") is none
  }
}

// Returns the entries. The picture has to have the same ones, and a marker for each that can be
// followed.
pub fn Saved.directory(self) -> List<Text> {
  expect listing.lines_in(@svg) == @entries
  markers.expect_to_be_clear(@svg)
  markers.expect_lines_that_can_be_followed(@svg)
  @entries
}

pub fn Saved.marked_points(self) -> List<Point> { markers.found_in(@svg).map(marker => marker.end) }

// Returns the path round each place's roof.
pub fn Saved.outlines(self) -> List<Text> {
  @plan.having("class", "outline").map(outline => "{outline.get("d")}")
}

pub fn Saved.key_has(self, caption: Str) -> Bool {
  reading.key_lines(@svg).any(line => line.text == caption)
}

// The key has to have them if there are any.
pub fn Saved.derelict_roofs(self) -> List<Element> {
  derelict = reading.derelict_roofs(@svg)
  expect @key_has("Empty house") != derelict.is_empty()
  derelict
}
