import ./rules/levels { levels }

expect listed([]) == "" and listed(["5"]) == "5" and listed(["5", "4", "3"]) == "5, 4 and 3"

test "berries that don't fit the basket are eaten" {
  picking = Picking { walk: Walk(0), handfuls: 14, was_sure: true, secret: [] }
  expect haul(levels[2], picking) == "You picked 14 handfuls, and ate the 3 that wouldn't fit."
}

test "Gran's gates are listed by name, and she may close none" {
  gate_sets: List<List<LaneId>> = [[11, 0, 9], [7], []]
  setups = gate_sets.map(gates => grans_setup(levels[0], Plan(levels[0].village, 3, gates)))
  expect setups == [
    "Gran would have started Tansy at the Mill, and closed Barn–Oak, Mill–Pond and Pond–School.",
    "Gran would have started Tansy at the Mill, and closed Home–Oak.",
    "Gran would have started Tansy at the Mill, and closed no gates.",
  ]
}

test "a walk is called sure only if it fills the basket in every hiding" {
  expect prospect(levels[0], Prospect { least: 5, most: 5, fills: 20 }, 20)
    == "It's sure to fill the basket."
  expect prospect(levels[0], Prospect { least: 3, most: 5, fills: 19 }, 20)
    == "It gathers 3–5 handfuls, and you need 5. It gets them in 19 of 20 hidings."
  expect prospect(levels[0], Prospect { least: 0, most: 3, fills: 0 }, 20)
    == "It gathers 0–3 handfuls, and you need 5."
}
