import test_tabs { css, open_tab, wait }
import ../playing { barn_puzzle, click_each, draws, pips, send_from }
import ../stored { barn_shelf, from_the_school, open_with }

with test_tabs

// By the Barn is 15 minutes and by the Pond is 12. The Barn wins a tie, so she needs 3 handfuls
// more on its three lanes than on Pond–School. That's 3 × 2 hidings with both patches there, and
// 3 × 5 with the large one there and the small one on neither route, less the one where Home–Oak
// and Oak–Pond draw her a third way.
test "a detour is drawn, explained and written down" {
  tab = open_tab(barn_puzzle)
  send_from(tab, "School", [])
  expect tab.is_visible("Afternoon 1: a detour of 3 minutes")
  expect tab.texts(css(".report p")) == [
    "School → Barn → Oak → Home",
    "School → Pond → Home is quicker, so her way has at least 3 handfuls.",
    "That rules out 52 of 72 hidings, and narrows 6 lanes, ringed in gold.",
  ]
  expect draws(tab, "trail", ["Barn–School", "Barn–Oak", "Home–Oak"])
  expect draws(tab, "passed-up", ["Pond–School", "Home–Pond"])
  expect tab.count(css(".narrowed")) == 6
  expect pips(tab, "Pond–School") == (0, 0) and pips(tab, "Mill–Pond") == (0, 2)
  expect tab.texts(css(".entry small")) == ["A detour of 3 minutes, with no gates closed"]
}

test "the diary lists my gates in the order that I closed them" {
  tab = open_tab(barn_puzzle)
  send_from(tab, "School", ["Pond–School", "Barn–Oak"])
  expect tab.has_text(css(".entry small"), ", with Pond–School and Barn–Oak closed")
}

test "the notebook waits until she's home, and so does the map" {
  tab = open_tab(barn_puzzle)
  tab.click("Send her home")
  wait(1s)  // She's on the second of her three lanes.
  tab.click("Home–Oak")
  tab.click("Mill")
  expect tab.count(css(".closed")) == 0 and tab.attribute("School", "aria-pressed") == "true"
  expect draws(tab, "trail", ["Barn–School", "Barn–Oak"])
  expect tab.texts(css(".hidings b")) == ["72"] and tab.count(css(".entry")) == 0
  expect pips(tab, "Pond–School") == (0, 3)

  wait(2s)  // Now she's home.
  expect tab.texts(css(".hidings b")) == ["20"] and tab.count(css(".entry")) == 1
}

// This afternoon shows that Barn–Oak has 3 handfuls, and that she passes up the way by the Pond.
test "so do the table, the berries in the hedges, the gold rings and the way that she passed up" {
  tab = open_tab(barn_puzzle)
  send_from(tab, "School", [])
  click_each(tab, ["Barn", "Home–Oak", "Lanes", "Send her home"])
  expect tab.texts(css("tbody tr:first-child")) == ["Barn–Oak 2–5 of 5 0–3 45%"]
  expect tab.count(css(".handful, .narrowed, .passed-up")) == 0

  tab.click("Skip to the end")
  expect tab.texts(css("tbody tr:first-child")) == ["Barn–Oak 2 of 5 3 100%"]
  expect tab.count(css(".handful")) == 3 and tab.count(css(".narrowed")) > 0
  expect draws(tab, "passed-up", ["Barn–Pond"])
}

test "while she walks, the heading has that afternoon, and she has a remark for it" {
  tab = open_tab(barn_puzzle)
  tab.click("Send her home")
  expect tab.texts(css(".today h2, .remark"))
    == ["Afternoon 1 of 7", "“Blackberries? What blackberries?”"]
  click_each(tab, ["Skip to the end", "Barn", "Home–Oak", "Send her home"])
  expect tab.texts(css(".today h2, .remark"))
    == ["Afternoon 2 of 7", "“I just like the view from this way.”"]
}

test "she's home at once for someone who has asked for less motion" {
  tab = open_tab(barn_puzzle)
  tab.set_reduced_motion(true)
  tab.click("Send her home")
  expect tab.is_visible("Next afternoon")
}

test "the same plan can't waste a second afternoon" {
  tab = open_tab(barn_puzzle)
  send_from(tab, "School", [])
  tab.click("Next afternoon")
  expect tab.is_visible("Afternoon 2 of 7") and tab.is_disabled("Send her home")
}

test "keeping to the quickest way is explained" {
  tab = open_tab(barn_puzzle)
  send_from(tab, "Church", [])
  expect tab.is_visible("Afternoon 1: straight home") and draws(tab, "passed-up", [])
}

// School → Barn → Oak → Home and School → Pond → Oak → Home both take 15 minutes.
test "a way that should have lost a tie is explained" {
  tab = open_tab("/?village=1&puzzle=71")  // It has berries on Oak–Pond and Pond–School.
  send_from(tab, "School", ["Home–Pond"])
  expect tab.is_visible("Afternoon 1: a different way")
  expect tab.texts(css(".route")) == ["School → Pond → Oak → Home"]
  expect tab.has_text(
    css(".report"),
    "School → Barn → Oak → Home is as quick and would have won the tie",
  )
}

// With the Church's way to the Pond closed, it's 17 minutes by the School and the Pond, and 18 by
// the Mill and the Pond.
test "a detour of one minute isn't called a tie" {
  tab = open_tab("/?village=1&puzzle=10")  // It has berries on Barn–Pond and Church–Mill.
  send_from(tab, "Church", ["Church–Pond", "Home–Mill"])
  expect tab.is_visible("Afternoon 1: a detour of 1 minute")
  expect tab.texts(css(".route")) == ["Church → Mill → Pond → Home"]
}

test "an afternoon may cross out hidings without moving any limit" {
  tab = open_tab(barn_puzzle)
  send_from(tab, "Pond", [])
  expect tab.texts(css(".report .muted"))
    == ["That rules out 2 of 72 hidings, though no lane's limits have moved."]
}

test "an old page shows its own day, and a change there starts from its plan" {
  tab = open_tab(barn_puzzle)
  send_from(tab, "Church", ["Barn–Pond"])
  send_from(tab, "School", [])
  expect tab.texts(css(".entry .day")) == ["2", "1"]
  tab.click(css(".entry", showing: "Church → Pond → Home"))
  expect draws(tab, "trail", ["Church–Pond", "Home–Pond"])
  expect tab.attribute("Barn–Pond", "aria-pressed") == "true" and pips(tab, "Pond–School") == (0, 3)

  tab.click("Home–Pond")
  expect tab.is_visible("Afternoon 3 of 7") and pips(tab, "Pond–School") == (0, 0)
  expect tab.texts(css(".setup span")) == ["From the Church, with 2 of 3 gates closed"]
}

test "when the afternoons run out, all that's left is to go picking" {
  tab = open_with(barn_shelf(List.filled(6, from_the_school)), "/")
  tab.click("Next afternoon")
  expect tab.is_visible("Afternoon 7 of 7")
  send_from(tab, "Barn", ["Home–Oak"])
  tab.click("Mill")
  expect tab.texts(css(".notice")) == ["There are no afternoons left."]
  expect tab.texts(css(".today button")) == ["Go picking", "What would Gran have tried?"]
  tab.click("Go picking")
  expect tab.texts(css(".today button")) == ["Set out", "Step back"]
}

// The School is at (125, 175), and Home at (775, 500). She stands a little to their left.
test "she's drawn at her start, and then at home" {
  tab = open_tab(barn_puzzle)
  expect tab.attribute(css(".tansy"), "transform") == "translate(84.0 191.0) scale(1.15)"
  send_from(tab, "School", [])
  expect tab.attribute(css(".tansy"), "transform") == "translate(734.0 516.0) scale(1.15)"
}
