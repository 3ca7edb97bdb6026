// Tests that each era that builds has its own roof colours, up to the limit.
import server/scenarios
import ../brief { Household }
import ../drawing/roofs
import ../main { expect_refusal, save, with_tool }
import ./towns { crossroads, lettered_eras }

// Each era brings this many people, or loses them.
type Newcomers = Int where -3 <= it <= 12
type LongHistory = List<Newcomers> where 12 <= it.size <= 26
type SmallHousehold = Household where it <= 4

fn steady_growth(eras: Size, step: Int) -> Text {
  lettered_eras(List.filled_by(eras, at => step * (at + 1)))
}

fn roofs_at_crossroads(arguments: Str) -> List<Int> {
  roofs.count_by_colour(save("{crossroads} {arguments}").svg)
}

test "ten eras that build have ten roof colours" with scenarios {
  set_time_limit(120s)
  with_tool(() => {
    eras = "--era 1:1000 --era 2:1200 --era 3:1400 --era 4:1700 --era 5:2000 --era 6:2400"
      + " --era 7:2800 --era 8:3300 --era 9:4000 --era 10:5000"
    expect roofs_at_crossroads(eras) == [200, 40, 40, 60, 60, 80, 80, 100, 140, 200]
  })
}

test "sixteen eras that build have sixteen roof colours" with scenarios {
  set_time_limit(120s)
  with_tool(() => {
    expect roofs_at_crossroads(steady_growth(16, 500)) == List.filled(16, 100)
  })
}

test "seventeen eras that build are refused, and nothing is printed or saved" with scenarios {
  with_tool(() => expect_refusal("{crossroads} {steady_growth(17, 100)}", "16"))
}

test "an era that builds nothing takes no colour, even after the sixteenth" with scenarios {
  set_time_limit(120s)
  with_tool(() => {
    eras = lettered_eras([100, 200, 150] + List.filled_by(14, at => 300 + 100 * at) + [1600])
    expect roofs_at_crossroads(eras) == List.filled(16, 20)
  })
}

test "an era whose newcomers fit in the standing houses takes no colour" with scenarios {
  with_tool(() => {
    expect roofs_at_crossroads("--household 100 {steady_growth(17, 50)}") == List.filled(9, 1)
  })
}

test "any history's roofs add up by colour, or else too many of its eras build" (
  history: LongHistory,
  household: SmallHousehold,
) with scenarios {
  set_time_limit(120s)
  var populations = List<Int>(), totals = List<Int>(), people = 100
  for change in history {
    people += change
    populations.push(people)
    built = people.ceil_div(household) - totals.sum()
    if built > 0 { totals.push(built) }
  }

  with_tool(() => {
    arguments = "--household {household} {lettered_eras(populations)}"
    if totals.size <= 16 {
      expect roofs_at_crossroads(arguments) == totals
    } else {
      expect_refusal("{crossroads} {arguments}", "16")
    }
  })
}
