import ./dawdle { dawdle, hiding_with }
import ./forecast { forecasts }
import ./hidings { Hiding, all_hidings }

expect all_gate_sets(12).size == 1 + 12 + 66 + 220

test "she finds a plan that tells any two of Little Dawdle's hidings apart" (a: u8, b: u8) {
  all = all_hidings(dawdle)
  pair: List<Hiding> = [all[a % 72], all[b % 72]]
  advice = suggest(dawdle.village, Notebook(dawdle.village.lanes.size, pair))
  expect (advice is none) == (pair[0] == pair[1])
  if advice is some(plan) { expect forecasts(plan, pair)[plan.start].size == 2 }
}

test "she has nothing to suggest once one hiding is left" {
  notebook = Notebook(dawdle.village.lanes.size, [hiding_with([("Barn–Oak", 3), ("Home–Mill", 2)])])
  expect suggest(dawdle.village, notebook) is none
}
