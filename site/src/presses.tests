// A press that's meant for something else never asks Gran.
import test_tabs { BrowserTab, becomes_true, css, wait }
import ./playing {
  answer, barn_puzzle, pick_by_the_barn, question, send_from, wait_until_gran_can_be_asked,
}
import ./screens { middle, with_finger, with_mouse }
import ./stored { stored_shelf }

with test_tabs

fn was_helped(tab: BrowserTab) -> Bool { stored_shelf(tab).games.any(saved => saved.was_helped) }

test "pressing Skip to the end half a second late costs no rosette" {
  set_time_limit(120s)
  screen = each(
    with_mouse(940, 1040),
    with_finger(820, 1180),
    with_finger(768, 1024),
    with_finger(844, 390),
  )
  tab = screen.open(barn_puzzle)
  tab.click("Send her home")
  skip = tab.bounding_box("Skip to the end")
  expect becomes_true(3s, () => tab.is_visible("Next afternoon"))
  wait(500ms)
  screen.press_at(tab, middle(skip))
  expect answer(tab).is_empty()

  send_from(tab, "Barn", ["Home–Oak"])
  send_from(tab, "School", ["Barn–Oak", "Pond–School"])
  pick_by_the_barn(tab)
  expect tab.is_visible("You watched for 3 afternoons. Gran alone needs 3.")
  expect tab.count(css(".won")) == 3
}

test "really asking her, two seconds after Tansy gets home, counts as her help" {
  set_time_limit(120s)
  screen = each(with_mouse(940, 1040), with_finger(820, 1180))
  tab = screen.open(barn_puzzle)
  send_from(tab, "School", [])
  wait_until_gran_can_be_asked()
  screen.press_at(tab, middle(tab.bounding_box(question)))
  expect answer(tab) == [
    "Gran would have started Tansy at the School, and closed Barn–Oak and Pond–School.",
    "Her setup could have left at most 26 of 72 hidings, and yours 47.",
  ]

  send_from(tab, "Barn", ["Home–Oak"])
  send_from(tab, "School", ["Barn–Oak", "Pond–School"])
  pick_by_the_barn(tab)
  expect tab.is_visible("You watched for 3 afternoons, with Gran's help. Gran alone needs 3.")
  expect tab.count(css(".won")) == 2
}

type Homecoming = on_foot | skipped | without_motion

// Where Skip was depends on the screen, so this presses the worst place that it could have been.
test "no press asks Gran within a second of Tansy's getting home, however she gets there" {
  set_time_limit(120s)
  screen = each(with_mouse(1280, 800), with_finger(390, 844))
  homecoming = each(Homecoming.all)
  tab = screen.open(barn_puzzle)
  tab.set_reduced_motion(homecoming == :without_motion)
  tab.click("Send her home")
  if homecoming == :skipped { tab.click("Skip to the end") }
  expect becomes_true(3s, () => tab.is_visible(question))
  for pause in [0ms, 500ms, 500ms] {
    wait(pause)
    screen.press_at(tab, middle(tab.bounding_box(question)))
    expect not was_helped(tab) and answer(tab).is_empty()
  }

  wait(1s)  // That makes two seconds, so the press is meant for Gran.
  screen.press_at(tab, middle(tab.bounding_box(question)))
  expect was_helped(tab) and answer(tab).size == 2
}

test "nor does a double click on Keep watching, though Ask Gran takes its place" {
  tab = with_mouse(1280, 800).open(barn_puzzle)
  tab.click("Go picking")
  before = tab.bounding_box("Keep watching")
  tab.double_click("Keep watching")
  expect tab.bounding_box("Ask Gran").overlaps(before) and not was_helped(tab)
}
