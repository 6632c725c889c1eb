import ./dawdle { dawdle, lanes, place }
import ./hidings { all_hidings }

// Only both patches on the Oak's two lanes draw her off the road, and they can lie two ways round.
test "from the Pond she nearly always keeps to the road" {
  expect forecast(Plan(dawdle.village, place("Pond"), []), all_hidings(dawdle)) == [
    Way { route: lanes(["Home–Pond"]), hidings: 70 },
    Way { route: lanes(["Oak–Pond", "Home–Oak"]), hidings: 2 },
  ]
}
