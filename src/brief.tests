test read_bearing {
  "N"   => 0
  "ne"  => 45
  "WNW" => 292
  "359" => 359
  "360" => none
  "-5"  => none
  ""    => none
}

test "an era is a name and a population" {
  expect Era.read("1250:4000") == Era { label: "1250", people: 4000 }
  expect Era.read("Act I: Ashes:70") == Era { label: "Act I: Ashes", people: 70 }
  expect Era.read(each("1250", ":40", "1250:", "1250:0", "1250:1000001", "1250:4k")) is none
}

test "a road may say where it leads" {
  expect Road.read("SW") == Road { bearing: 225 }
  expect Road.read("10:High Ashby") == Road { bearing: 10, destination: "High Ashby" }
  expect Road.read("Ashby") is none
}

test "a river bends by at most a right angle" {
  expect Flow.read("W-N") == Flow { source: 270, mouth: 0 }
  expect Flow.read(each("W", "W-W", "350-79", "W-E-S")) is none
}

test "roads on either side of north can be too close" {
  expect are_apart([Road { bearing: 355 }, Road { bearing: 5 }])
  expect not are_apart([Road { bearing: 355 }, Road { bearing: 90 }, Road { bearing: 4 }])
}
