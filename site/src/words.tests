import ./rules/levels { levels }

expect listed([]) == "" and listed(["5"]) == "5" and listed(["5", "4", "3"]) == "5, 4 and 3"

test "berries that don't fit the basket are eaten" {
  picking = Picking { walk: Walk(0), handfuls: 14, was_sure: true, secret: [] }
  expect haul(levels[2], picking) == "You picked 14 handfuls, and ate the 3 that wouldn't fit."
}
