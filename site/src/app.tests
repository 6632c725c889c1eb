import test_tabs { BrowserTab, css, open_tab, wait }
import ./playing { barn_puzzle, click_each, pick_by_the_barn }
import ./screens { Pointer, small_phone, with_finger, with_mouse }

with test_tabs

fn closed_gates(tab: BrowserTab) -> Int { tab.count(css(".lane.closed")) }

test "the first screen has Little Dawdle, with Tansy at the School" {
  tab = open_tab("/")
  expect tab.count(css(".road")) == 3 and tab.count(css(".place")) == 7
  expect tab.texts(css(".setup span")) == ["From the School, with 0 of 3 gates closed"]
  expect tab.texts(css(".map .minutes"))
    == ["5", "6", "5", "6", "4", "5", "6", "5", "6", "6", "4", "6"]
  expect tab.count(css(".map .pip")) == 9 * 3 and tab.count(css(".map .pip.certain")) == 0
}

test "the puzzle in README.md goes as it says" {
  tab = open_tab(barn_puzzle)
  expect tab.texts(css(".hidings b")) == ["72"]
  afternoons: List<(List<Str>, Str, Str)> = [
    ([], "School → Barn → Oak → Home", "20"),
    (["Barn", "Home–Oak"], "Barn → Oak → Pond → Home", "6"),
    (["School", "Open all", "Barn–Oak", "Pond–School"], "School → Barn → Pond → Home", "1"),
  ]
  for (presses, route, hidings) in afternoons {
    click_each(tab, presses + ["Send her home"])
    wait(3s)  // Now she's home.
    expect tab.texts(css(".route")) == [route] and tab.texts(css(".hidings b")) == [hidings]
  }

  expect tab.is_visible("You know enough to fill the basket!")
  pick_by_the_barn(tab)
  expect tab.is_visible("Jam for tea!") and tab.count(css(".won")) == 3
}

test "a gate closes and opens again, by the pointer or the keys" {
  tab = open_tab("/")
  tab.click("Barn–Oak")
  tab.press_in("Home–Pond", "enter")
  expect closed_gates(tab) == 2 and tab.attribute("Barn–Oak", "aria-pressed") == "true"
  tab.press_in("Barn–Oak", "space")
  expect closed_gates(tab) == 1 and tab.attribute("Barn–Oak", "aria-pressed") == "false"
  tab.click("Open all")
  expect closed_gates(tab) == 0
}

test "a second press on the same spot of a hedge opens its gate" {
  (screen, spot) =
    each((with_mouse(1280, 800), (216.0, 573.0)), (with_finger(390, 844), (97.0, 391.0)))
  tab = screen.open(barn_puzzle)
  screen.press_at(tab, spot)
  expect closed_gates(tab) == 1 and tab.attribute("Barn–Oak", "aria-pressed") == "true"
  wait(1s)  // The gate has swung shut by then.
  screen.press_at(tab, spot)
  expect closed_gates(tab) == 0
}

test "a gate that would cut her off stays open, and so does a fourth" {
  tab = open_tab("/")
  for lane in ["Barn–School", "Church–School", "Pond–School"] { tab.click(lane) }
  expect tab.texts(css(".notice")) == ["That would cut the School off from home."]
  expect closed_gates(tab) == 2

  tab.click("Home–Oak")
  expect tab.texts(css(".notice")) == [""]
  tab.click("Home–Mill")
  expect tab.texts(css(".notice")) == ["Only 3 gates can be closed at once. Open one first."]
  expect closed_gates(tab) == 3
}

test "she can start anywhere but home" {
  tab = open_tab("/")
  tab.click("Mill")
  tab.click("Home")
  expect tab.texts(css(".notice")) == ["She has to start somewhere other than home."]
  expect tab.texts(css(".setup span")) == ["From the Mill, with 0 of 3 gates closed"]
}

test "moving her keeps the gates, and opening them all keeps her start" {
  tab = open_tab("/")
  click_each(tab, ["Barn–Oak", "Home–Pond", "Mill"])
  expect tab.texts(css(".setup span")) == ["From the Mill, with 2 of 3 gates closed"]
  tab.click("Open all")
  expect tab.texts(css(".setup span")) == ["From the Mill, with 0 of 3 gates closed"]
}

test "a refusal names the place that would be cut off, and not the one where she is" {
  tab = open_tab("/")
  click_each(tab, ["Church–Mill", "Home–Mill", "Mill–Pond"])
  expect tab.texts(css(".notice")) == ["That would cut the Mill off from home."]
}

test "the forecast shows each way that she might go" {
  tab = open_tab("/")
  tab.click("Pond")
  expect tab.has_text(css(".forecast"), "She could go 2 ways.")
  expect tab.attribute(css(".shares :first-child"), "data-tip")
    == "Pond → Home, in 70 of 72 hidings"
  expect tab.count(css(".footprints")) == 3
  expect tab.count(css(".footprints[data-lane='Oak–Pond']")) == 1

  tab.click("Oak–Pond")
  expect tab.has_text(css(".forecast"), "The notebook already knows")
  expect tab.count(css(".footprints")) == 1
}

fn dot_size(tab: BrowserTab, lane: Str) -> F64 {
  width = tab.attribute(css(".footprints[data-lane='{lane}']"), "stroke-width") else ""
  width.to_float() else panic("the lane has no footprints")
}

test "a likelier way has larger dots, and more of the bar" {
  tab = open_tab("/")
  tab.click("Pond")
  expect dot_size(tab, "Home–Pond") > 2.0 * dot_size(tab, "Home–Oak")
  expect tab.attribute(css(".shares :first-child"), "style") == "flex-grow: 70;"
  expect tab.attribute(css(".shares :last-child"), "style") == "flex-grow: 2;"
}

test "the rules can be read at any time" {
  tab = open_tab("/")
  tab.click("How to play")
  expect tab.is_visible("first in the alphabet")
  tab.click("Got it")
  expect not tab.is_visible("first in the alphabet")
}

test "How to play explains hunches, and its key has their marks" {
  tab = open_tab("/")
  tab.click("How to play")
  expect tab.is_visible("Stuck? Pencil in a hunch.") and tab.is_visible("Then test it.")
  expect tab.count(css("dialog .key .fork-board")) == 4
  for sign in ["pencil-tag", "tick", "half-moon", "cross"] {
    expect tab.count(css("dialog .key .{sign}")) == 1
  }
}

test "How to play mentions what Gran would have tried" {
  tab = open_tab("/")
  tab.click("How to play")
  expect tab.has_text(css("dialog"), "press “What would Gran have tried?”")
}

test "the goal gives each village's patches and basket" {
  tab = open_tab("/?village=3")
  expect tab.has_text(css(".goal"), "4 blackberry patches, of 5, 4, 3 and 2 handfuls,")
  expect tab.has_text(css(".goal"), "Find 11 handfuls")
}

test "the largest village fits a phone" {
  set_time_limit(120s)
  tab = small_phone(each(Pointer.all)).open("/?village=3")
  click_each(tab, ["Home–Inn", "Hives", "Lanes"])
  expect closed_gates(tab) == 1 and not tab.overflows_horizontally(css("html"))
}

test "a phone on its side shows why a gate was refused" {
  screen = each(with_finger(844, 390), with_finger(667, 375))
  tab = screen.open(barn_puzzle)
  for lane in ["Barn–Oak", "Oak–Pond", "Home–Oak"] { tab.tap(lane) }
  expect tab.texts(css(".notice")) == ["That would cut the Oak off from home."]
  expect screen.shows_all_of(tab.bounding_box(css(".notice")))
  expect not tab.overflows_horizontally(css("html"))
}

test "a phone on its side shows all of her walk, and the button that skips it" {
  set_time_limit(120s)
  screen = each(with_finger(844, 390), with_finger(667, 375))
  tab = screen.open(barn_puzzle)
  for label in ["Barn–Oak", "Oak–Pond", "Home–Oak", "Open all", "Send her home"] { tab.tap(label) }
  expect screen.shows_all_of(tab.bounding_box("Skip to the end"))
  for _ in 0..15 {
    expect screen.shows_all_of(tab.bounding_box(css(".tansy")))
    wait(200ms)
  }

  expect tab.texts(css(".route")) == ["School → Barn → Oak → Home"]
  tab.tap("Lanes")
  expect not tab.overflows_horizontally(css("html, .pages, .limits"))
}

test "no presses or reloads make the page panic" {
  set_time_limit(240s)
  tab = open_tab("/")
  tab.set_frame_rate(4)
  tab.run_random_steps(150)
}
