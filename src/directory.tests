import ./brief { Brief }
import ./samples

fn gate_for(road: Str) -> Text { gate_name(Road.read(road) else panic("it's a road")) }

test gate_for {
  "N:Ashby"             => "Ashby Gate"
  "N:the Coast"         => "Coast Gate"
  "N: The  Salt Marsh " => "Salt Marsh Gate"
  "N:Thetford"          => "Thetford Gate"
  "N:Stow on the Wold"  => "Stow on the Wold Gate"
  "N: "                 => "North Gate"
  "SW"                  => "South-West Gate"
  "NNE"                 => "North Gate"
  "23"                  => "North-East Gate"
  "WSW"                 => "South-West Gate"
  "NNW"                 => "North-West Gate"
  "338"                 => "North Gate"
}

fn subjects(request: Brief) -> List<Subject> {
  entries(town.grow(request), []).map(entry => entry.subject)
}

fn of_kind(all: [Subject], kind: Str) -> List<Subject> {
  all.filter(each => each.name.ends_with(kind))
}

test "a later era renames no bridge or church, and only the oldest twelve are listed" {
  set_time_limit(120s)
  request = samples.request([1500, 9000, 30_000, 130_000])
  last = subjects(request)
  expect of_kind(last, " Bridge").size == 12 and of_kind(last, " Church").size == 12
  expect Set.of(last.map(each => each.name)).size == last.size
  for era in 0..3 {
    early = subjects(Brief { ..request, eras: request.eras[..=era] })
    for kind in [" Bridge", " Church"] {
      expect of_kind(last, kind).starts_with(of_kind(early, kind))
      expect of_kind(last, kind).count(each => each.era <= era) == of_kind(early, kind).size
    }
  }
}

test "the invented names vary with the seed" {
  towns = List.filled_by(8, seed => subjects(Brief { ..samples.request([50]), seed }))
  for kind in [" Bridge", " Church"] {
    expect Set.of(towns.map(all => of_kind(all, kind)[0].name)).size >= 4
  }
}
