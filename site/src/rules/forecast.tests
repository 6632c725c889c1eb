import ./dawdle { dawdle, lanes, place }
import ./hidings { all_hidings }

// Only both patches on the Oak's two lanes draw her off the road, and they can lie two ways round.
test "from the Pond she nearly always keeps to the road" {
  plan = Plan(dawdle.village, place("School"), [])
  expect forecasts(plan, all_hidings(dawdle))[place("Pond")] == [
    Way { route: lanes(["Home–Pond"]), hidings: 70 },
    Way { route: lanes(["Oak–Pond", "Home–Oak"]), hidings: 2 },
  ]
}
