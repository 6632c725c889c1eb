import test_tabs { css, open_tab }
import ../playing { barn_puzzle, click_each, pips, send_from }

with test_tabs

// Of the 20 hidings that fit her detour, Barn–Oak has the large patch in 7 and the small one in 2.
// Home–Oak has one fewer, and each lane off both routes has the small one in 3, or Oak–Pond in 2.
test "the table has each hedged lane's limits, with the likeliest first" {
  tab = open_tab(barn_puzzle)
  tab.click("Lanes")
  expect tab.texts(css("tbody tr:first-child > *")) == ["Barn–Oak", "2–5 of 5", "0–3", "22%"]

  send_from(tab, "School", [])
  expect tab.texts(css("tbody tr > *")).chunks(4).map(row => row.join(" | ")) == [
    "Barn–Oak | 2–5 of 5 | 0–3 | 45%",
    "Barn–School | 2–5 of 5 | 0–3 | 45%",
    "Home–Oak | 2–5 of 5 | 0–3 | 40%",
    "Barn–Pond | 4–6 of 6 | 0–2 | 15%",
    "Church–Mill | 4–6 of 6 | 0–2 | 15%",
    "Home–Mill | 4–6 of 6 | 0–2 | 15%",
    "Mill–Pond | 4–6 of 6 | 0–2 | 15%",
    "Oak–Pond | 2–4 of 4 | 0–2 | 10%",
    "Pond–School | 6 of 6 | 0 | 0%",
  ]
}

test "the table can be sorted by lane" {
  tab = open_tab(barn_puzzle)
  send_from(tab, "School", [])
  click_each(tab, ["Lanes", "Lane"])
  expect tab.texts(css("tbody tr > :first-child")) == [
    "Barn–Oak", "Barn–Pond", "Barn–School", "Church–Mill", "Home–Mill", "Home–Oak", "Mill–Pond",
    "Oak–Pond", "Pond–School",
  ]
}

test "berries that are certain fill their pips, and show in the hedges" {
  tab = open_tab(barn_puzzle)
  send_from(tab, "School", [])
  expect tab.count(css(".handful")) == 0

  // She spends 3 minutes more to go by the Oak, so the large patch is on that lane.
  send_from(tab, "Barn", ["Home–Oak"])
  expect pips(tab, "Barn–Oak") == (3, 3) and pips(tab, "Barn–School") == (0, 2)
  expect tab.count(css(".handful")) == 3 and tab.count(css(".handful[data-lane='Barn–Oak']")) == 3
}

test "a sign gives its minutes and its limits to a screen reader" {
  tab = open_tab(barn_puzzle)
  send_from(tab, "School", [])
  send_from(tab, "Barn", ["Home–Oak"])
  expect tab.attribute("Barn–Oak", "aria-description") == "5 minutes, 3 handfuls"
  expect tab.attribute("Barn–School", "aria-description") == "5 minutes, 0–2 handfuls"
  expect tab.attribute("Home–Pond", "aria-description") == "6 minutes, no berries"
}

// Their chances are 45% and 10%.
test "a lane's sign is a deeper pink when berries are likelier" {
  tab = open_tab(barn_puzzle)
  send_from(tab, "School", [])
  expect tab.attribute(css("[aria-label='Barn–Oak'] .pip-board"), "fill") == "hsl(328 88% 85.5%)"
  expect tab.attribute(css("[aria-label='Oak–Pond'] .pip-board"), "fill") == "hsl(328 88% 96%)"
}
