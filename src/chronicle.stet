// Tells what happened in each era, by counting what's in the finished town.
import ./brief { on_one_line }
import ./census
import ./town { Town, far_bank, market_bank }

// What the chronicle says of one era.
pub data Chapter { label: Text, people: Int, built: Int, standing: Int, event: Text }

fn event(town: Town, era: Size, standing: Int) -> Text {
  (near, far) = (town.boroughs[market_bank].walls[..], town.boroughs[far_bank].walls[..])
  if era == 0 { return "Founded by the bridge, and walled" }
  if far.first()?.era == era {
    if near.any(wall => wall.era == era) { return "Outgrew its wall, and crossed the river" }
    return "Spread across the river"
  }

  if town.boroughs.any(home => home.walls.any(wall => wall.era == era)) {
    return "Outgrew its wall, and built another"
  }

  if not town.houses[era].is_empty() { return "Filled the gardens within its walls" }
  empty = standing - census.houses_filled(town.request.eras[era].people, town.request.household)
  if empty > 0 { "{houses(empty)} stood empty" } else { "Had houses enough" }
}

pub fn chapters(town: Town) -> List<Chapter> {
  claim result.size == town.houses.size
  claim every era in 0..result.size { result[era].built == town.houses[era].size }
  claim every era in 0..result.size {
    result[era].standing == town.houses[..era + 1].sum(built => built.size)
  }

  var all = List<Chapter>(), standing = 0
  for era, built in town.houses {
    standing += built.size
    asked = town.request.eras[era]
    all.push(Chapter {
      label: on_one_line(asked.label),
      people: asked.people,
      built: built.size,
      standing,
      event: event(town, era, standing),
    })
  }

  all
}

fn houses(count: Int) -> Text {
  "{count.with_commas()} {if count == 1 { "house" } else { "houses" }}"
}

pub fn Chapter.totals(self) -> Text { "{houses(@built)} built, {@standing.with_commas()} standing" }
