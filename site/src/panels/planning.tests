import test_tabs { BrowserTab, css, open_tab }
import ../playing { barn_puzzle, click_each, draws, send_from }

with test_tabs

test "gates that are being set up outlast a look at the diary" {
  tab = open_tab(barn_puzzle)
  send_from(tab, "School", [])
  click_each(tab, ["Mill", "Home–Mill", "Oak–Pond", css(".entry"), "Next afternoon"])
  expect tab.texts(css(".setup span")) == ["From the Mill, with 2 of 3 gates closed"]
}

test "a walk that's half drawn outlasts a move in another tab" {
  (tab, other) = (open_tab(barn_puzzle), open_tab(barn_puzzle))
  click_each(tab, ["Go picking", "Barn", "Oak"])
  other.click("Ask Gran")
  expect tab.texts(css(".route")) == ["Barn → Oak"]
}
