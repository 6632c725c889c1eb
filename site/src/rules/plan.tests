import ./dawdle { dawdle, lane, lanes, place }

fn from_school(closed: [Str]) -> Plan { Plan(dawdle.village, place("School"), lanes(closed)) }

test "the last way into home can't be closed" {
  var plan = from_school(["Home–Mill", "Home–Oak"])
  expect plan.swing_gate(lane("Home–Pond")) fails :cuts_off(_)
  expect plan.closed == lanes(["Home–Mill", "Home–Oak"])
}

test "a place can't be shut in, even if she isn't there" {
  var plan = from_school(["Barn–Oak", "Barn–Pond"])
  expect plan.swing_gate(lane("Barn–School")) fails :cuts_off(0)
}

test "a fourth gate has to wait for one of the three to open" {
  var plan = from_school(["Barn–Oak", "Church–Mill", "Home–Pond"])
  expect plan.swing_gate(lane("Oak–Pond")) fails :too_many_gates
  plan.swing_gate(lane("Church–Mill"))
  plan.swing_gate(lane("Oak–Pond"))
  expect plan.closed == lanes(["Barn–Oak", "Home–Pond", "Oak–Pond"])
}

test "of two ways that take 15 minutes, she takes the one by the Barn" {
  minutes = dawdle.village.minutes()
  expect from_school([]).route(minutes) == lanes(["Pond–School", "Home–Pond"])
  expect from_school(["Pond–School"]).route(minutes)
    == lanes(["Barn–School", "Barn–Oak", "Home–Oak"])
}
