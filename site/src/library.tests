import test_tabs { BrowserTab, css, open_tab, wait }
import ./playing { barn_puzzle, click_each, send_from }

with test_tabs

test "each village keeps its own game, and a walk isn't carried between them" {
  tab = open_tab(barn_puzzle)
  send_from(tab, "School", [])
  click_each(tab, ["Go picking", "Barn", "Oak", "Amblewick"])
  expect tab.is_visible("Afternoon 1 of 10") and tab.texts(css(".hidings b")) == ["1,872"]
  tab.click("Go picking")
  expect tab.count(css(".picking")) == 0

  tab.reload()
  expect tab.attribute("Amblewick", "aria-pressed") == "true"
  tab.click("Little Dawdle")
  expect tab.texts(css(".hidings b")) == ["20"] and tab.address().ends_with(barn_puzzle)
}

test "nor is a walk carried into a game that's under way" {
  tab = open_tab(barn_puzzle)
  send_from(tab, "School", [])
  click_each(tab, ["Amblewick", "Go picking", "Barn", "Forge", "Little Dawdle", "Go picking"])
  expect tab.count(css(".route")) == 0 and tab.count(css(".picking")) == 0
}

test "a friend's puzzle is still there after a look at another village" {
  tab = open_tab(barn_puzzle)
  click_each(tab, ["Amblewick", "Little Dawdle"])
  expect tab.address() == barn_puzzle
}

// The ways to come by a game in Little Dawdle, or to play on in it.
type Errand = follow_link | deal | watch | reload

fn run(tab: BrowserTab, errand: Errand) {
  match errand {
    :follow_link => tab.visit(barn_puzzle)
    :reload => tab.reload()
    :deal => playing.deal_again(tab)
    :watch => {
      if tab.is_visible("Next afternoon") { tab.click("Next afternoon") }
      if tab.is_visible("Ask Gran") {
        click_each(tab, ["Ask Gran", "Send her home", "Skip to the end"])
      }
    }
  }
}

test "a village is as it was left, however its game was opened, and whatever another tab does" {
  (tab, other) = (open_tab("/"), open_tab("/"))
  run(tab, each(Errand.all))
  run(other, each(Errand.all))

  left = (tab.address(), tab.texts(css(".entry")))
  click_each(tab, ["Amblewick", "Little Dawdle"])
  expect (tab.address(), tab.texts(css(".entry"))) == left
}

test "leaving for another village stops her walk" {
  tab = open_tab(barn_puzzle)
  click_each(tab, ["Send her home", "Amblewick"])
  wait(10s)  // That's long enough for any walk to have ended.
  expect tab.is_visible("Afternoon 1 of 10") and tab.count(css(".trail")) == 0
}

test "a new puzzle asks before it takes the place of one that's under way" {
  tab = open_tab(barn_puzzle)
  send_from(tab, "School", [])
  click_each(tab, ["New puzzle", "Cancel"])
  expect tab.count(css(".entry")) == 1
  click_each(tab, ["New puzzle", "Start afresh"])
  tab.reload()
  expect tab.count(css(".entry")) == 0 and not tab.address().ends_with(barn_puzzle)
}

// Little Dawdle has only 40 fair puzzles, so chance alone would soon repeat one.
test "a new puzzle is never one of the last ten" {
  set_time_limit(120s)
  tab = open_tab("/")
  var dealt: List<Text> = [tab.address()]
  for _ in 0..30 {
    tab.click("New puzzle")
    expect not dealt[max(dealt.size - 10, 0)..].has(tab.address())
    dealt.push(tab.address())
  }
}
