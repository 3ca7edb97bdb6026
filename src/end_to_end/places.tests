// Tests which house a place takes, and when it's refused.
import server/scenarios
import ../geometry { distance }
import ../main { expect_refusal, save, with_tool }
import ./towns { aldermouth, one_bank, shops }

const two_houses: Text = "--river W-E --road S:Oxley --era a:5 --era b:10"
  + " --place 'market:Hob & Nob: <Ales>' --place 180@b:Smithy"

const one_lived_in: Text = "--river W-E --road S:Oxley --era a:5 --era b:10 --era c:5"

const iron_age: Text = "--river W-E --road S --era Age:400 --era 'Age: Iron:900'"

test "a dated place chooses first, though it's listed in its turn" with scenarios {
  with_tool(() => {
    saved = save(two_houses)
    expect saved.directory()[..3]
      == ["1. Hob & Nob: <Ales> (a)", "2. Smithy (b)", "3. Market Square (a)"]
    ends = saved.marked_points()
    expect distance(ends[1], ends[2]) < distance(ends[0], ends[2])
  })
}

test "a later era's place doesn't move an older one, though it's given first" with scenarios {
  with_tool(() => {
    early = save("{one_bank} --place anywhere@1100:Den")
    den = "M-4.1 104.4 2.1 103.5 3.5 112.8 -2.8 113.7Z"
    expect early.directory()[0] == "1. Den (1100)" and early.outlines() == [den]

    late = save("{one_bank} --era 1200:900 --place anywhere@1200:Mill --place anywhere@1100:Den")
    expect late.directory()[..2] == ["1. Mill (1200)", "2. Den (1100)"]
      and late.outlines()[1] == den
  })
}

test "other colons in a place's name are fine, beside an era that has one" with scenarios {
  with_tool(() => {
    wanted = "--place 'market@Age:Hob: Nob' --place 'bridge:Toll@Age: Iron:House'"
    lines = save("{iron_age} {wanted}").directory()
    expect lines[..2] == ["1. Hob: Nob (Age)", "2. Toll@Age: Iron:House (Age)"]
  })
}

test "a place that can't be had is refused by name, and nothing is printed or saved"
    with scenarios {
  set_time_limit(120s)
  (arguments, explanation) = each(
    ("{two_houses} --place anywhere:Mill", `"anywhere:Mill": no free house`),
    (
      "{one_lived_in} --place market:Smithy --place anywhere:Mill",
      `"anywhere:Mill": no free house`,
    ),
    ("{aldermouth} --place market@1350:Pesthouse", `"market@1350:Pesthouse": no free house`),
    ("{one_bank} --place E:Stables", `"E:Stables": no road`),
    ("{one_bank} --place 'market: '", `"market: ": it needs a name`),
    ("{one_bank} --place castle:Keep", `"castle:Keep": WHERE has to be`),
    ("{one_bank} --place market@1200:Inn", `"market@1200:Inn": ERA has to be`),
    (
      "{one_bank} --era 1100:400 --place market@1100:Inn",
      `"market@1100:Inn": ERA has to be the name of exactly one era`,
    ),
    (
      "{iron_age} --place 'market@Age: Iron:Inn'",
      `"market@Age: Iron:Inn": an era with a colon in its name can't date a place`,
    ),
    ("{one_bank} {shops(31)}", "--place: give at most 30"),
  )
  with_tool(() => expect_refusal(arguments, explanation))
}
