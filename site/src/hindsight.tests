// What Gran would have tried, as the diary shows it.
import test_tabs { BrowserTab, css, open_tab }
import ./playing {
  answer, barn_puzzle, click_each, diary_page, draws, pencil_in, pick_by_the_barn, pick_too_few,
  question, send_from, solve_barn_puzzle, standing, wait_until_gran_can_be_asked, warning,
}
import ./screens { small_phone, with_mouse }
import ./stored {
  barn_shelf, barn_solution, miss_saves, open_with, saved_plan, store_games, stored_games,
}

with test_tabs

const the_same: List<Text> = ["Gran would have done the same."]

const first_answer: List<Text> = [
  "Gran would have started Tansy at the School, and closed Barn–Oak and Pond–School.",
  "Her setup could have left at most 26 of 72 hidings, and yours 47.",
]

const second_answer: List<Text> = [
  "Gran would have started Tansy at the School, and closed Home–Oak and Pond–School.",
  "Her setup could have left at most 10 of 20 hidings, and yours 14.",
]

fn ask_on(tab: BrowserTab, page: Int) -> List<Text> {
  tab.click(diary_page(page))
  tab.click(question)
  answer(tab)
}

test "each page has her setup for that afternoon, and both figures" {
  tab = open_tab(barn_puzzle)
  solve_barn_puzzle(tab)
  pick_by_the_barn(tab)
  expect ask_on(tab, 1) == first_answer
  expect ask_on(tab, 2) == second_answer
  expect ask_on(tab, 3) == [
    "Gran would have started Tansy at the School, and closed Home–Oak and Pond–School.",
    "Her setup could have left at most 2 of 6 hidings, and yours 3.",
  ]
}

test "asking leaves the map and a finished game's result alone" {
  set_time_limit(120s)
  tab = open_tab(barn_puzzle)
  solve_barn_puzzle(tab)
  pick_by_the_barn(tab)
  saved = stored_games(tab)
  expect ask_on(tab, 2) == second_answer
  expect draws(tab, "trail", ["Barn–Oak", "Oak–Pond", "Home–Pond"])
  expect tab.attribute("Barn", "aria-pressed") == "true"
  expect tab.count(css(".lane.closed")) == 1 and tab.attribute("Home–Oak", "aria-pressed") == "true"

  tab.click(diary_page(1))
  expect answer(tab).is_empty()
  tab.click("Back to the basket")
  expect tab.count(css(".won")) == 3 and stored_games(tab) == saved
  tab.reload()
  expect tab.count(css(".won")) == 3 and ask_on(tab, 2) == second_answer
}

test "she'd have done the same, in whatever order I closed her gates" {
  tab = open_tab(barn_puzzle)
  send_from(tab, "School", ["Pond–School", "Barn–Oak"])
  pick_by_the_barn(tab)
  tab.click("Chance it")
  expect ask_on(tab, 1) == the_same
}

test "asking during a game leaves the diary, the limits, the hunch and the plan alone" {
  tab = open_tab(barn_puzzle)
  click_each(tab, ["Ask Gran", "Send her home", "Skip to the end"])
  send_from(tab, "Barn", ["Home–Oak"])
  pencil_in(tab, ["3 on Barn–Oak"])
  click_each(tab, ["Mill", "Open all", "Home–Mill", "Lanes"])
  (limits, hunch) = (tab.texts(css(".limits td, .hidings")), standing(tab))
  tab.click("Diary")
  diary = tab.texts(css(".entry"))

  expect ask_on(tab, 1) == the_same
  expect ask_on(tab, 2) == [
    "Gran would have started Tansy at the Church, and closed Church–Pond and Home–Mill.",
    "Her setup could have left at most 10 of 26 hidings, and yours 24.",
  ]

  tab.click("Next afternoon")
  expect tab.texts(css(".setup span")) == ["From the Mill, with 1 of 3 gates closed"]
  expect tab.attribute("Home–Mill", "aria-pressed") == "true" and tab.texts(css(".entry")) == diary
  expect draws(tab, "hatching", ["Barn–Oak"]) and standing(tab) == hunch
  tab.click("Lanes")
  expect tab.texts(css(".limits td, .hidings")) == limits
}

test "her answer goes by the notebook, and not by where the berries are" {
  tab = open_tab("/?village=1&code=aa44f40b")
  send_from(tab, "School", [])
  send_from(tab, "Barn", [])
  click_each(tab, ["Go picking", "Mill", "Home", "Set out", "Chance it"])
  expect ask_on(tab, 1) == first_answer
  expect ask_on(tab, 2) == [
    "Gran would have started Tansy at the School, and closed Barn–Oak, Mill–Pond and Pond–School.",
    "Her setup could have left at most 20 of 47 hidings, and yours 42.",
  ]
}

test "she can be asked by a finger in the largest village, and her answer fits a phone" {
  set_time_limit(120s)
  tab = small_phone(:finger).open("/?village=3&code=e2dbb154")
  send_from(tab, "School", [])
  expect not tab.overflows_horizontally(css("html"))
  click_each(tab, ["Go picking", "Orchard", "Home", "Set out", "Chance it"])
  tab.click(diary_page(1))
  tab.tap(question)
  expect answer(tab) == [
    "Gran would have started Tansy at the School, and closed Barn–Forge, Forge–Pond and Pond–Well.",
    "Her setup could have left at most 19,368 of 57,600 hidings, and yours 21,485.",
  ]
  expect not tab.overflows_horizontally(css("html"))
}

test "her answer leaves room to turn the diary's pages in a short window" {
  tab = with_mouse(1280, 600).open(barn_puzzle)
  solve_barn_puzzle(tab)
  pencil_in(tab, ["3 on Barn–Oak", "Diary"])
  expect ask_on(tab, 1) == first_answer
  expect tab.bounding_box(css(".pages")).height >= 150.0
}

test "she can be asked by the keys, which keep their place" {
  tab = open_tab(barn_puzzle)
  send_from(tab, "School", [])
  tab.press_in(question, each("enter", "space"))
  expect answer(tab) == first_answer and tab.is_focused(question)
}

// The page won't spend an afternoon once one hiding is left, but a save can have one.
test "it says so if she'd have thought of nothing" {
  tab = open_with(barn_shelf(barn_solution + [saved_plan("Mill", [])]), "/")
  expect ask_on(tab, 4) == ["Gran would have thought of nothing that could tell you more."]
}

test "her answer stays until I leave its page, and doesn't come back" {
  set_time_limit(120s)
  tab = open_tab(barn_puzzle)
  send_from(tab, "School", [])
  send_from(tab, "Barn", ["Home–Oak"])
  expect ask_on(tab, 1) == first_answer
  tab.click(diary_page(1))
  click_each(tab, [question, "Home", "How to play", "Got it", "Your games", css("[aria-current]")])
  pencil_in(tab, ["3 on Barn–Oak", "Diary"])
  expect answer(tab) == first_answer

  tab.click(each("Next afternoon", "Go picking", "Mill", diary_page(2)))
  expect answer(tab).is_empty()
  tab.click(diary_page(1))
  expect answer(tab).is_empty()
}

test "it isn't shown on the same page of another game" {
  tab = open_tab("/?village=1&code=aa44f40b")
  send_from(tab, "Pond", [])
  tab.visit(barn_puzzle)
  send_from(tab, "School", [])
  expect ask_on(tab, 1) == first_answer
  click_each(tab, ["Your games", css(".games li:nth-child(2) button")])
  expect tab.texts(css(".route")) == ["Pond → Home"] and answer(tab).is_empty()
}

test "it outlasts another tab's asking, but not another tab's diary" {
  (tab, elsewhere) = (open_tab(barn_puzzle), open_tab(barn_puzzle, browser: "elsewhere"))
  other = open_tab(barn_puzzle)
  send_from(tab, "School", ["Barn–Oak", "Pond–School"])
  expect ask_on(tab, 1) == the_same

  if each(true, false) {
    other.click("Ask Gran")
    expect answer(tab) == the_same and not tab.is_visible(warning)
  } else {
    send_from(elsewhere, "Pond", [])
    click_each(elsewhere, ["Next afternoon", "Ask Gran"])
    store_games(tab, stored_games(elsewhere))
    expect tab.texts(css(".route")) == ["Pond → Home"] and answer(tab).is_empty()
  }
}

test "asking Gran in another tab leaves this one on its page, and counts as her help in both" {
  tab = open_tab(barn_puzzle)
  send_from(tab, "School", ["Barn–Oak", "Pond–School"])
  send_from(tab, "School", [])
  other = open_tab(barn_puzzle)
  expect ask_on(tab, 1) == the_same
  click_each(other, ["Next afternoon", "Ask Gran"])
  expect tab.texts(css(".entry[aria-pressed=true] .day")) == ["1"] and answer(tab) == the_same

  pick_by_the_barn(tab)
  tab.click("Chance it")
  for ended in [tab, other] { expect ended.has_text(css(".report"), "with Gran's help") }
}

test "her setup costs the third rosette before the picking, after a warning, and for good" {
  set_time_limit(120s)
  tab = open_tab(barn_puzzle)
  solve_barn_puzzle(tab)
  expect tab.is_visible(warning) and ask_on(tab, 1) == first_answer
  if each(false, true) { tab.reload() }
  tab.click(diary_page(2))
  expect not tab.is_visible(warning)
  pick_by_the_barn(tab)
  expect tab.is_visible("You watched for 3 afternoons, with Gran's help. Gran alone needs 3.")
  expect tab.texts(css(".won")) == ["A full basket", "No guesswork"]
}

test "hearing that she'd have done the same costs nothing" {
  tab = open_tab(barn_puzzle)
  send_from(tab, "School", ["Barn–Oak", "Pond–School"])
  expect ask_on(tab, 1) == the_same
  send_from(tab, "School", [])
  send_from(tab, "Barn", ["Home–Oak"])
  pick_by_the_barn(tab)
  expect tab.count(css(".won")) == 3
  tab.click(diary_page(2))
  expect tab.is_visible(question) and not tab.is_visible(warning)
}

test "a tab that has missed the picking can't spoil its result by asking" {
  set_time_limit(120s)
  (tab, elsewhere) = (open_tab(barn_puzzle), open_tab(barn_puzzle, browser: "elsewhere"))
  send_from(tab, "School", [])
  solve_barn_puzzle(elsewhere)
  pick_by_the_barn(elsewhere)
  miss_saves(tab, elsewhere)
  wait_until_gran_can_be_asked()
  tab.click(question)
  expect tab.count(css(".won")) == 3
  tab.reload()
  expect tab.count(css(".won")) == 3
}

test "a tab that has missed an afternoon catches up, and gets no advice for free" {
  (tab, elsewhere) = (open_tab(barn_puzzle), open_tab(barn_puzzle, browser: "elsewhere"))
  send_from(tab, "School", [])
  solve_barn_puzzle(elsewhere)
  miss_saves(tab, elsewhere)
  wait_until_gran_can_be_asked()
  tab.click(question)
  expect tab.count(css(".entry")) == 3 and answer(tab).is_empty() and tab.is_visible(warning)
}

test "another tab's picking shows the ending here too, and takes her answer and the warning away" {
  tab = open_tab(barn_puzzle)
  send_from(tab, "School", [])
  send_from(tab, "Barn", ["Home–Oak"])
  other = open_tab(barn_puzzle)
  expect ask_on(tab, 1) == first_answer
  pick_too_few(other)
  expect tab.is_visible("Tansy keeps her secret")
  expect tab.is_visible("You picked 3 handfuls, and needed 5.")
  expect tab.is_visible("You watched for 2 afternoons, with Gran's help. Gran alone needs 3.")

  tab.click(diary_page(1))
  expect tab.is_visible(question) and answer(tab).is_empty() and not tab.is_visible(warning)
}

test "after a reload, she can be asked with no wait" {
  tab = open_tab(barn_puzzle)
  send_from(tab, "School", [])
  tab.reload()
  tab.click(question)
  expect answer(tab) == first_answer
}

test "turning to the page that's already open ends the wait" {
  tab = open_tab(barn_puzzle)
  send_from(tab, "School", [])
  expect tab.count(css(".waiting")) == 1
  tab.click(diary_page(1))
  expect tab.count(css(".waiting")) == 0
}
