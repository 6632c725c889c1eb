import test_tabs { BrowserTab, css, open_tab, wait }
import ../playing { barn_puzzle, send_from }

with test_tabs

// Opens the list, and gives it time to play the saves back.
fn list_games(tab: BrowserTab) -> List<Text> {
  tab.click("Your games")
  wait(1s)
  tab.texts(css(".games li"))
}

fn row(position: Int) -> Text { css(".games li:nth-child({position}) button") }

test "after a friend's puzzle, Your games leads back to mine" {
  tab = open_tab("/?village=1&puzzle=1")
  send_from(tab, "School", [])
  tab.visit("/?village=1&puzzle=71")
  send_from(tab, "School", [])
  expect tab.texts(css(".entry b")) == ["School → Pond → Home"]
  expect list_games(tab)
    == ["1 of 7 afternoons, 47 hidings left Open now", "1 of 7 afternoons, 20 hidings left"]
  expect tab.attribute(row(1), "aria-current") == "true" and tab.count(css("[aria-current]")) == 1

  tab.click(row(2))
  expect tab.texts(css(".entry b")) == ["School → Barn → Oak → Home"]
  expect tab.address() == barn_puzzle
  expect list_games(tab)
    == ["1 of 7 afternoons, 20 hidings left Open now", "1 of 7 afternoons, 47 hidings left"]
}
