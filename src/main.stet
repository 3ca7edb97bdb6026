import cli
import io
import system
import ./brief { Brief, Eras, Flow, Household, RiverWidth, Roads }
import ./census
import ./chronicle
import ./directory { Entry }
import ./drawing/picture
import ./places { Refusal }
import ./survey
import ./town { Town }

// These are read later, since they refer to the roads and the eras.
type Places = List<Text> where it.size <= places.most_places, "give at most 30"

// Invents the plan of a walled town that grew over several eras, and draws it as an SVG.
// A direction is a point of the compass, such as NE, or degrees clockwise from north.
// A place's WHERE is market, bridge, church, anywhere, or a road's direction for its gate.
// A place with no ERA takes only a house that's lived in.
data Options {
  river: Flow,                   // the directions that the river comes from and goes to
  roads: Roads,                  // a road's direction, and perhaps where it leads
  eras: Eras,                    // an era's name and population, oldest first
  name: Text = "A Walled Town",  // the title of the plan
  river_name: Text = "",         // written along the river
  river_width: RiverWidth = 36,  // in metres
  household: Household = 5,      // people to a house
  seed: Int = 1,                 // another seed gives another town
  places: Places,                // names the nearest free house, and adds the directory
  directory: Bool,               // number and list the market, gates, bridges and churches
  out: cli.File?,                // where to save the SVG, in place of printing it
}
  where census.building_eras(eras, household) <= brief.most_building_eras,
    "--era: at most 16 eras can build houses, since each needs a roof colour of its own"

Options is cli.Cli {
  river as "--river FROM-TO",
  roads as "--road DIRECTION[:PLACE]",
  eras as "--era NAME:PEOPLE",
  places as "--place WHERE[@ERA]:NAME",
  out as "-o --out FILE"
}

fn Options.brief(self) -> Brief {
  Brief {
    name: @name,
    flow: @river,
    river_name: @river_name,
    river_width: @river_width,
    roads: @roads,
    eras: @eras,
    household: @household,
    seed: @seed,
  }
}

// Has a line for each era, and then one for each entry of the directory.
fn summary(grown: Town, listed: [Entry]) -> Text {
  totals = chronicle.chapters(grown).map(chapter => "{chapter.label}: {chapter.totals()}")
  (totals + listed.map(entry => entry.line)).join("\n")
}

fn refuse(refusal: Refusal) -> u8 {
  message = system.unquoted_line("--place \"{refusal.written}\": {refusal.mistake.message}")
  cli.report(cli.invalid("walled-town", message))
}

fn main() -> u8 {
  options = cli.read<Options>("walled-town") catch e { return cli.report(e) }
  request = options.brief()
  wanted = places.read(options.places, request) catch refusal { return refuse(refusal) }
  grown = town.grow(request)
  housed = places.house(grown, wanted) catch refusal { return refuse(refusal) }
  surveyed = survey.inspect(grown) catch fault {
    problem = system.unquoted_line(fault.message)
    return io.report(1, "walled-town: because of a bug, {problem}. Try another --seed")
  }

  has_directory = options.directory or not housed.is_empty()
  listed: List<Entry> = if has_directory { directory.entries(grown, housed) } else { [] }
  svg = picture.draw(surveyed, listed)
  io.save_or_print(options.out?.path(), add => add(svg)) catch e {
    return io.report(1, "walled-town: {e}")
  }

  io.print_error(summary(grown, listed))
  0
}
