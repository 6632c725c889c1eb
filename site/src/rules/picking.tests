import ./dawdle { dawdle, hiding_with, lane, lanes, place }
import ./hidings { all_hidings }
import ./levels { levels }
import ./model

fn walk_from(start: Str, names: [Str]) -> Walk {
  var walk = Walk(place(start))
  for name in names { walk.step(dawdle, lane(name)) }
  walk
}

test "a walk goes on from its end, by a new lane, for 22 minutes at most" {
  var walk = walk_from("School", ["Barn–School", "Barn–Pond", "Mill–Pond"])
  expect walk.minutes(dawdle.village) == 17 and walk.end() == place("Mill")
  expect walk.step(dawdle, lane("Home–Oak")) fails :not_from_here
  expect walk.step(dawdle, lane("Mill–Pond")) fails :walked_already
  expect walk.step(dawdle, lane("Home–Mill")) fails :too_far

  expect walk_from("Church", ["Church–School", "Barn–School", "Barn–Pond", "Home–Pond"])
    .is_home(dawdle.village)
}

test "a walk can be picked only if it gets home by this village's lanes, in its time" {
  walk = walk_from("School", ["Barn–School", "Barn–Oak", "Home–Oak"])
  expect walk.can_be_picked(dawdle) and walk.can_be_picked(Level { ..dawdle, picking_minutes: 15 })
  expect not walk.can_be_picked(Level { ..dawdle, picking_minutes: 14 })
  expect not walk_from("Barn", ["Barn–Oak"]).can_be_picked(dawdle)
  expect not walk_from("Home", []).can_be_picked(dawdle)

  // Little Dawdle's Oak has the same number as Amblewick's Home.
  expect not walk_from("Barn", ["Barn–Oak"]).can_be_picked(levels[1])
}

test "a step back undoes a step, and does nothing at the start" {
  var walk = walk_from("Oak", ["Home–Oak"])
  walk.step_back()
  expect walk == Walk(place("Oak"))
  walk.step_back()
  expect walk == Walk(place("Oak"))
}

test "a walk gathers the patches on its own lanes" {
  hiding = hiding_with([("Barn–Oak", 3), ("Home–Mill", 2)])
  expect walk_from("Barn", ["Barn–Oak", "Home–Oak"]).harvest(dawdle.village, hiding) == 3
  expect walk_from("Barn", ["Barn–Oak", "Home–Oak", "Home–Mill"]).harvest(dawdle.village, hiding)
    == 5
}

test "three hedged lanes hold both patches in 6 of the 72 hidings" {
  notebook = Notebook(dawdle.village.lanes.size, all_hidings(dawdle))
  walk = walk_from("School", ["Barn–School", "Barn–Oak", "Home–Oak"])
  expect walk.prospect(dawdle, notebook) == Prospect { least: 0, most: 5, fills: 6 }
}

test "each listed walk can be walked, and ends at home" {
  walks = walks_home(dawdle)
  expect walks[0].route == lanes(["Home–Oak"])
  for listed in walks {
    var walk = Walk(listed.start())
    for id in listed.route { walk.step(dawdle, id) }
    expect walk == listed and walk.is_home(dawdle.village)
  }
}

test "the walks home are the model's, once each" {
  level = levels[each(0..levels.size)]
  expect walks_home(level).map(walk => (walk.places, walk.route)).sorted()
    == model.picking_walks(level).map(walk => (walk.places, walk.route)).sorted()
}
