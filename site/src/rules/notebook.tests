import ./dawdle { dawdle, lane, lanes, place }
import ./hidings { all_hidings }

fn blank() -> Notebook { Notebook(dawdle.village.lanes.size, all_hidings(dawdle)) }

test "at first a hedged lane may have anything from no berries to the largest patch" {
  limits = blank().limits()
  expect limits[lane("Barn–Pond")] == Limits { low: 3, high: 6 }
  expect limits[lane("Oak–Pond")] == Limits { low: 1, high: 4 }
  expect limits[lane("Home–Pond")] == Limits { low: 6, high: 6 }
}

// The road takes 6 minutes and the way by the Oak 9. The road wins a tie, so the way by the Oak has
// to feel 5 at most, and that takes both patches.
test "a long detour gives both patches away" {
  var notebook = blank()
  notebook.record(Plan(dawdle.village, place("Pond"), []), lanes(["Oak–Pond", "Home–Oak"]))
  expect notebook.hidings.size == 2
  limits = notebook.limits()
  expect limits[lane("Oak–Pond")] == Limits { low: 1, high: 2 }
  expect limits[lane("Home–Oak")] == Limits { low: 2, high: 3 }
  expect limits[lane("Barn–Pond")] == Limits { low: 6, high: 6 }
}

// By the Mill is 12 minutes, and by road is 10. The Mill would win a tie, so either patch on either
// of its lanes would have tempted her.
test "keeping to the road shows that the lanes she passed up are bare" {
  var notebook = blank()
  plan = Plan(dawdle.village, place("Church"), [])
  notebook.record(plan, lanes(["Church–Pond", "Home–Pond"]))
  limits = notebook.limits()
  expect limits[lane("Church–Mill")] == Limits { low: 6, high: 6 }
  expect limits[lane("Home–Mill")] == Limits { low: 6, high: 6 }
  expect limits[lane("Mill–Pond")] == Limits { low: 3, high: 6 }
}
