import test_tabs { css, open_tab }
import ../playing {
  barn_puzzle, click_each, draws, pick_by_the_barn, pips, send_from, solve_barn_puzzle,
}

with test_tabs

test "a sure walk, as quick as Gran, wins every rosette" {
  tab = open_tab(barn_puzzle)
  solve_barn_puzzle(tab)
  pick_by_the_barn(tab)
  expect tab.is_visible("Jam for tea!") and tab.count(css(".basket .picked")) == 5
  expect tab.texts(css(".report p")) == [
    "You picked 5 handfuls, which just fills the basket.",
    "You watched for 3 afternoons. Gran alone needs 3.",
  ]
  expect tab.texts(css(".won")) == ["A full basket", "No guesswork", "As quick as Gran"]
}

test "one afternoon more than Gran loses the third rosette" {
  tab = open_tab(barn_puzzle)
  send_from(tab, "Church", [])
  solve_barn_puzzle(tab)
  pick_by_the_barn(tab)
  expect tab.texts(css(".won")) == ["A full basket", "No guesswork"]
}

test "so does asking Gran, whose advice is enough" {
  tab = open_tab(barn_puzzle)
  for _ in 0..3 {
    click_each(tab, ["Ask Gran", "Send her home", "Skip to the end", "Next afternoon"])
  }

  expect not tab.is_visible("Ask Gran")
  pick_by_the_barn(tab)
  expect tab.is_visible("You watched for 3 afternoons, with Gran's help. Gran alone needs 3.")
  expect tab.texts(css(".won")) == ["A full basket", "No guesswork"]
}

test "a guess is asked about first, and a lucky one wins one rosette" {
  tab = open_tab(barn_puzzle)
  pick_by_the_barn(tab)
  tab.click("Not yet")
  expect tab.is_visible("Plan your picking walk") and tab.count(css(".handful")) == 0
  click_each(tab, ["Set out", "Chance it"])
  expect tab.is_visible("A lucky basketful!") and tab.texts(css(".won")) == ["A full basket"]
}

test "a basket that falls short shows the berries, and a walk that would have done" {
  tab = open_tab(barn_puzzle)
  click_each(tab, ["Go picking", "Barn", "Oak"])
  expect tab.is_disabled("Set out")
  click_each(tab, ["Home", "Set out", "Chance it"])
  expect tab.texts(css(".report p")) == [
    "You picked 3 handfuls, and needed 5.",
    "School → Barn → Oak → Home would have filled it.",
    "You watched for 0 afternoons. Gran alone needs 3.",
  ]
  expect tab.count(css(".won")) == 0
  expect draws(tab, "better-walk", ["Barn–School", "Barn–Oak", "Home–Oak"])
  expect pips(tab, "Barn–Oak") == (3, 3) and pips(tab, "Barn–School") == (2, 2)
  expect tab.count(css(".map .pip")) == 5
}

test "a finished game can be read, but not changed" {
  tab = open_tab(barn_puzzle)
  solve_barn_puzzle(tab)
  pick_by_the_barn(tab)
  click_each(tab, ["Mill", "Home–Oak"])
  expect tab.is_visible("Jam for tea!") and tab.count(css(".closed")) == 0
  tab.click(css(".entry", showing: "with no gates closed"))
  expect tab.count(css(".handful")) == 5 and not tab.is_visible("Next afternoon")
  tab.click("Back to the basket")
  expect tab.is_visible("Jam for tea!")
}

test "the walk that would have filled the basket has its own look, which the key explains" {
  tab = open_tab(barn_puzzle)
  click_each(tab, ["Go picking", "Pond", "Home", "Set out", "Chance it"])
  expect tab.is_visible("You picked 0 handfuls, and needed 5.") and draws(tab, "passed-up", [])
  expect draws(tab, "better-walk", ["Barn–School", "Barn–Oak", "Home–Oak"])
  tab.click("How to play")
  expect tab.texts(css("dialog .key li:has(.better)"))
    == ["After a short basket, this is a walk that would have filled it."]
}
