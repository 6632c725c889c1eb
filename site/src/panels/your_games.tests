import test_tabs { BrowserTab, css, open_tab, wait }
import ../playing { barn_puzzle, click_each, deal_again, send_from, solve_barn_puzzle }
import ../rules/shelf { Shelf }
import ../screens { Pointer, small_phone }
import ../stored {
  barn_shelf, from_nowhere, miss_saves, open_with, saved_game, store_shelf, ten_begun,
}

with test_tabs

fn wait_for_saves_to_play_back() { wait(1s) }

fn list_games(tab: BrowserTab) -> List<Text> {
  tab.click("Your games")
  wait_for_saves_to_play_back()
  tab.texts(css(".games li"))
}

fn row(position: Int) -> Text { css(".games li:nth-child({position}) button") }

test "after a friend's puzzle, Your games leads back to mine" {
  tab = open_tab("/?village=1&puzzle=1")
  send_from(tab, "School", [])
  tab.visit("/?village=1&puzzle=71")
  send_from(tab, "School", [])
  expect tab.texts(css(".entry b")) == ["School → Pond → Home"]
  expect list_games(tab)
    == ["1 of 7 afternoons, 47 hidings left Open now", "1 of 7 afternoons, 20 hidings left"]
  expect tab.attribute(row(1), "aria-current") == "true" and tab.count(css("[aria-current]")) == 1

  tab.click(row(2))
  expect tab.texts(css(".entry b")) == ["School → Barn → Oak → Home"]
  expect tab.address() == barn_puzzle
  expect list_games(tab)
    == ["1 of 7 afternoons, 20 hidings left Open now", "1 of 7 afternoons, 47 hidings left"]
}

// All that can put another game in the place of one that's been begun.
type Displacement = friends_link | new_puzzle | other_tab

fn displace(tab: BrowserTab, displacement: Displacement) {
  match displacement {
    :friends_link => tab.visit("/?village=1&puzzle=71")
    :new_puzzle => deal_again(tab)
    :other_tab => {
      _ = open_tab("/?village=1&puzzle=10")
      tab.visit("/")
    }
  }
}

test "whatever takes a begun game's place, the page alone leads back to it, as it was left" {
  tab = open_tab(barn_puzzle)
  (moves, listed): (List<Str>, Str) = each(
    (["Ask Gran"], "0 of 7 afternoons, 72 hidings left"),
    (["Send her home", "Skip to the end"], "1 of 7 afternoons, 20 hidings left"),
    (["Go picking", "Oak", "Home", "Set out", "Chance it"], "Finished, with no rosettes"),
  )
  click_each(tab, moves)
  left = tab.texts(css(".today h2, .report p, .entry, .hidings"))

  displace(tab, each(Displacement.all))
  expect list_games(tab) == ["Not begun Open now", listed]
  tab.click(row(2))
  expect tab.address() == barn_puzzle
  expect tab.texts(css(".today h2, .report p, .entry, .hidings")) == left
}

test "after thirty new puzzles, the game that was played is the last of ten" {
  set_time_limit(240s)
  tab = open_tab(barn_puzzle)
  send_from(tab, "School", [])
  for _ in 0..30 { deal_again(tab) }
  expect list_games(tab)
    == ["Not begun Open now"]
      + List<Text>.filled(8, "Not begun")
      + ["1 of 7 afternoons, 20 hidings left"]
  tab.click(row(10))
  expect tab.texts(css(".entry b")) == ["School → Barn → Oak → Home"]
}

test "a row gives its own game's rosettes, and another village's games aren't listed" {
  tab = open_with(ten_begun(), "/")
  expect list_games(tab)[7] == "Finished, with 3 rosettes"
  tab.click(row(8))
  expect tab.is_visible("Jam for tea!")

  tab.visit("/?village=1&puzzle=0")
  click_each(tab, ["Go picking", "Pond", "Barn", "Oak", "Home", "Set out", "Chance it"])
  expect list_games(tab)[..2] == ["Finished, with 1 rosette Open now", "Finished, with 3 rosettes"]
  click_each(tab, ["Close", "Amblewick"])
  expect list_games(tab) == ["Not begun Open now"]
  tab.click("Close")
  tab.click("Ask Gran")
  expect list_games(tab) == ["0 of 10 afternoons, 1,872 hidings left Open now"]
}

test "the open game's row waits until she's home, and isn't set back by an old page" {
  tab = open_tab(barn_puzzle)
  tab.click("Send her home")
  expect list_games(tab) == ["1 of 7 afternoons, 72 hidings left Open now"]
  wait(3s)  // Now she's home.
  expect tab.texts(css(".games li")) == ["1 of 7 afternoons, 20 hidings left Open now"]

  tab.click("Close")
  send_from(tab, "Barn", ["Home–Oak"])
  send_from(tab, "School", ["Barn–Oak", "Pond–School"])
  tab.click(css(".entry", showing: "with no gates closed"))
  expect list_games(tab) == ["3 of 7 afternoons, 1 hiding left Open now"]
}

test "a row follows another tab's moves, and opens on those that the list missed" {
  (tab, other) = (open_tab("/?village=1&puzzle=71"), open_tab(barn_puzzle))
  expect list_games(tab) == ["Not begun Open now", "Not begun"]
  send_from(other, "School", [])
  wait_for_saves_to_play_back()
  expect tab.texts(row(2)) == ["1 of 7 afternoons, 20 hidings left"]

  other.close()
  elsewhere = open_tab(barn_puzzle, browser: "elsewhere")
  solve_barn_puzzle(elsewhere)
  miss_saves(tab, elsewhere)
  tab.click(row(2))
  expect tab.count(css(".entry")) == 3
}

test "a damaged save is listed, but can't be opened" {
  tab = open_with(Shelf { games: [saved_game(3, [from_nowhere])] }, barn_puzzle)
  expect list_games(tab)[1] == "This game's save is damaged" and tab.is_disabled(row(2))
}

test "a damaged game's link begins it again in its place, and the village's best result stays" {
  var shelf = barn_shelf([from_nowhere])
  shelf.best["Little Dawdle"] = 2
  tab = open_with(shelf, barn_puzzle)
  expect tab.is_visible("Afternoon 1 of 7") and tab.texts(css(".hidings b")) == ["72"]
  expect tab.texts(css(".notice")) == [""]

  send_from(tab, "School", [])
  tab.reload()
  expect list_games(tab) == ["1 of 7 afternoons, 20 hidings left Open now"]
  expect tab.attribute("Little Dawdle", "aria-description") == "2 of 3 rosettes won"
}

test "a win in the last village leads to a new puzzle there, and stays in the list" {
  set_time_limit(120s)
  tab = open_tab("/?village=3&code=4adbd4a7")
  click_each(tab, ["Go picking", "Well", "Pond", "Oak", "Orchard", "Home", "Set out", "Chance it"])
  expect tab.is_visible("A lucky basketful!") and tab.count(css(".won")) == 1
  expect tab.has_text(css(".report"), "You picked 12 handfuls")
  expect tab.texts(css(".today .primary")) == ["Play again"]

  tab.click("Play again")
  expect tab.is_visible("Afternoon 1 of 12") and tab.texts(css(".hidings b")) == ["57,600"]
  expect list_games(tab) == ["Not begun Open now", "Finished, with 1 rosette"]
}

test "New puzzle says that the game stays in the list" {
  tab = open_tab(barn_puzzle)
  send_from(tab, "School", [])
  tab.click("New puzzle")
  expect tab.texts(css("dialog")) == [
    "Try a new puzzle? This game stays in Your games, and you'll start a fresh notebook. Cancel Start afresh",
  ]
}

test "a game can be opened with the keys alone" {
  tab = open_tab(barn_puzzle)
  deal_again(tab)
  tab.press_in("Your games", "enter")
  for key in ["tab", "tab", "enter"] { tab.press(key) }
  expect tab.address() == barn_puzzle and tab.is_focused("Your games")
}

test "on a phone, a full list fits, and a finger opens its last game" {
  phone = small_phone(each(Pointer.all))
  tab = phone.open_blank()
  store_shelf(tab, ten_begun())
  tab.visit("/")
  tab.tap("Your games")
  wait_for_saves_to_play_back()
  expect phone.shows_all_of(tab.bounding_box(css("dialog")))
  expect not tab.overflows_horizontally(css("html, dialog"))
  tab.tap(row(10))
  expect tab.address() == open_tab("/?village=1&puzzle=17", browser: "friend").address()
}
