import test_tabs { BrowserTab, css, open_tab }
import ../playing {
  barn_puzzle, click_each, diary_page, no_hunch, pencil_in, pick_by_the_barn, send_from, standing,
}
import ../screens { Pointer, small_phone }

with test_tabs

fn listed(tab: BrowserTab, patch: Int) -> List<Text> { tab.texts(css("[data-patch='{patch}'] li")) }

test "each patch lists its lanes, counting the hidings that fit the other pencilled patches" {
  tab = open_tab(barn_puzzle)
  tab.click("Patches")
  expect tab.texts(css(".patch h3")) == ["The patch of 3 handfuls", "The patch of 2 handfuls"]
  expect listed(tab, 2) == listed(tab, 3)
    and listed(tab, 3) == [
      "Barn–Oak 8", "Barn–Pond 8", "Barn–School 8", "Church–Mill 8", "Home–Mill 8", "Home–Oak 8",
      "Mill–Pond 8", "Oak–Pond 8", "Pond–School 8",
    ]

  send_from(tab, "School", [])
  expect listed(tab, 3) == ["Barn–Oak 7", "Barn–School 7", "Home–Oak 6"]
  expect listed(tab, 2) == [
    "Barn–Pond 3", "Church–Mill 3", "Home–Mill 3", "Mill–Pond 3", "Barn–Oak 2", "Barn–School 2",
    "Home–Oak 2", "Oak–Pond 2",
  ]
  tab.click("Lanes")
  limits = tab.texts(css(".limits td"))

  pencil_in(tab, ["3 on Barn–Oak"])
  expect standing(tab) == "Your hunch fits 7 of 20 hidings."
  expect listed(tab, 3) == ["Barn–Oak 7", "Barn–School 7", "Home–Oak 6"]
  expect listed(tab, 2) == [
    "Barn–Pond 1", "Barn–School 1", "Church–Mill 1", "Home–Mill 1", "Home–Oak 1", "Mill–Pond 1",
    "Oak–Pond 1",
  ]
  tab.click("Lanes")
  expect tab.texts(css(".limits td")) == limits and limits.size == 9 * 4
  expect standing(tab) == "Your hunch fits 7 of 20 hidings."
}

test "a hunch waits until she's home, and follows the diary's page" {
  tab = open_tab(barn_puzzle)
  send_from(tab, "School", [])
  pencil_in(tab, ["3 on Barn–Oak"])
  click_each(tab, ["Barn", "Home–Oak", "Send her home"])
  expect standing(tab) == "Your hunch fits 7 of 20 hidings." and listed(tab, 3).size == 3
  tab.click("Skip to the end")
  expect standing(tab) == "Your hunch is certain." and listed(tab, 3) == ["Barn–Oak 6"]
  click_each(tab, ["Diary", diary_page(1)])
  expect standing(tab) == "Your hunch fits 7 of 20 hidings."
  tab.click("Patches")
  expect listed(tab, 3) == ["Barn–Oak 7", "Barn–School 7", "Home–Oak 6"]
}

test "a hunch that's ruled out names the afternoon, and stays until it's changed" {
  tab = open_tab(barn_puzzle)
  pencil_in(tab, ["3 on Home–Oak"])
  expect standing(tab) == "Your hunch fits 8 of 72 hidings."
  send_from(tab, "School", [])
  expect standing(tab) == "Your hunch fits 6 of 20 hidings."
  send_from(tab, "Barn", ["Home–Oak"])
  expect standing(tab) == "Your hunch was ruled out on afternoon 2."
  expect listed(tab, 3) == ["Barn–Oak 6", "Home–Oak 0"] and listed(tab, 2).is_empty()
  expect tab.texts(css("[data-patch='2'] p"))
    == ["It has nowhere to lie, since no hiding that's left has the 3 on Home–Oak."]
  if each(false, true) {
    send_from(tab, "School", ["Barn–Oak", "Pond–School"])
    expect standing(tab) == "Your hunch was ruled out on afternoon 2."
  }

  tab.click("3 on Barn–Oak")
  expect standing(tab) == "Your hunch is certain." and listed(tab, 3).size == 1
}

test "the keys pencil a patch and rub it out, and the focus isn't lost" {
  tab = open_tab(barn_puzzle)
  tab.press_in("Diary", "end")
  expect standing(tab) == no_hunch and not tab.is_visible("Rub out all")
  tab.press_in("3 on Mill–Pond", "enter")
  expect tab.attribute("3 on Mill–Pond", "aria-pressed") == "true"
  expect tab.is_focused("3 on Mill–Pond")
  tab.press_in("2 on Oak–Pond", "space")
  expect standing(tab) == "Your hunch fits 1 of 72 hidings."

  send_from(tab, "School", [])
  tab.press_in("3 on Mill–Pond", "enter")
  expect standing(tab) == "Your hunch fits 2 of 20 hidings."
  expect tab.is_focused(css("[data-patch='3']"))
  tab.press_in("3 on Barn–Oak", "enter")
  tab.press_in("Rub out all", "enter")
  expect standing(tab) == no_hunch and tab.is_focused(css(".hunch"))
  expect tab.count(css(".spot[aria-pressed=true]")) == 0
}

test "the ending says whether the hunch was right, and then it can't be changed" {
  (guess, ending, stands) = each(
    ("3 on Barn–Oak", "Your hunch was right.", "Your hunch is certain."),
    ("3 on Home–Oak", "Your hunch was wrong.", "Your hunch was ruled out by the picking."),
  )
  tab = open_tab(barn_puzzle)
  send_from(tab, "School", [])
  pencil_in(tab, [guess, "2 on Barn–School"])
  pick_by_the_barn(tab)
  expect tab.is_visible("Chance it?")
  tab.click("Chance it")
  expect tab.is_visible(ending) and standing(tab) == stands and tab.count(css(".won")) == 1
  expect tab.count(css(".spot:not([disabled])")) == 0 and not tab.is_visible("Rub out all")

  click_each(tab, ["Diary", diary_page(1), "Patches"])
  expect standing(tab) == "Your hunch fits 1 of 20 hidings."
  expect tab.is_disabled(guess) and not tab.is_visible("Rub out all")
}

test "the largest village's lists fit a phone" {
  set_time_limit(120s)
  tab = small_phone(each(Pointer.all)).open("/?village=3&code=e2dbb154")
  tab.click("Patches")
  expect listed(tab, 5).size == 15 and listed(tab, 5).all(row => row.ends_with(" 3,840"))
  tab.click("5 on Barn–Hives")
  expect standing(tab) == "Your hunch fits 3,840 of 57,600 hidings."
  expect listed(tab, 4).size == 16 and listed(tab, 4).all(row => row.ends_with(" 240"))
  expect not tab.overflows_horizontally(css("html, .pages, .spot"))
}
