import test_tabs { BrowserTab, css, open_tab, wait }
import ../playing { barn_puzzle, click_each, deal_again, send_from }

with test_tabs

// Opens the list, and gives it time to play the saves back.
fn list_games(tab: BrowserTab) -> List<Text> {
  tab.click("Your games")
  wait(1s)
  tab.texts(css(".games li"))
}

fn row(position: Int) -> Text { css(".games li:nth-child({position}) button") }

test "after a friend's puzzle, Your games leads back to mine" {
  tab = open_tab("/?village=1&puzzle=1")
  send_from(tab, "School", [])
  tab.visit("/?village=1&puzzle=71")
  send_from(tab, "School", [])
  expect tab.texts(css(".entry b")) == ["School → Pond → Home"]
  expect list_games(tab)
    == ["1 of 7 afternoons, 47 hidings left Open now", "1 of 7 afternoons, 20 hidings left"]
  expect tab.attribute(row(1), "aria-current") == "true" and tab.count(css("[aria-current]")) == 1

  tab.click(row(2))
  expect tab.texts(css(".entry b")) == ["School → Barn → Oak → Home"]
  expect tab.address() == barn_puzzle
  expect list_games(tab)
    == ["1 of 7 afternoons, 20 hidings left Open now", "1 of 7 afternoons, 47 hidings left"]
}

// All that can put another game in the place of one that's been begun.
type Displacement = friends_link | new_puzzle | other_tab

fn displace(tab: BrowserTab, displacement: Displacement) {
  match displacement {
    :friends_link => tab.visit("/?village=1&puzzle=71")
    :new_puzzle => deal_again(tab)
    :other_tab => {
      _ = open_tab("/?village=1&puzzle=10")
      tab.visit("/")
    }
  }
}

test "whatever takes a begun game's place, the page alone leads back to it, as it was left" {
  tab = open_tab(barn_puzzle)
  (moves, listed): (List<Str>, Str) = each(
    (["Ask Gran"], "0 of 7 afternoons, 72 hidings left"),
    (["Send her home", "Skip to the end"], "1 of 7 afternoons, 20 hidings left"),
    (["Go picking", "Oak", "Home", "Set out", "Chance it"], "Finished, with no rosettes"),
  )
  click_each(tab, moves)
  left = tab.texts(css(".today h2, .report p, .entry, .hidings"))

  displace(tab, each(Displacement.all))
  expect list_games(tab) == ["Not begun Open now", listed]
  tab.click(row(2))
  expect tab.address() == barn_puzzle
  expect tab.texts(css(".today h2, .report p, .entry, .hidings")) == left
}
