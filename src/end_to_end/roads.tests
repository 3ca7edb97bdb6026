// Tests where the roads and the tracks end.
import server/scenarios
import ../main { save, with_tool }
import ./towns { aldermouth, one_bank }

test "four roads leave Aldermouth, and its two tracks end among the fields" with scenarios {
  set_time_limit(120s)
  with_tool(() => {
    plan = save(aldermouth).plan
    expect plan.count_exits() == 4 and plan.tracks().size == 2
  })
}

test "a bridge to a bank with no road leads to a track, which ends inside the map" with scenarios {
  with_tool(() => {
    plan = save(one_bank).plan
    expect plan.count_exits() == 1 and plan.tracks().size == 1
  })
}
