// A press that's meant for something else never asks Gran.
import test_tabs { becomes_true, css, wait }
import ./playing { barn_puzzle, click_each, send_from }
import ./screens { middle, with_finger, with_mouse }

with test_tabs

test "pressing Skip to the end half a second late costs no rosette" {
  set_time_limit(120s)
  screen = each(
    with_mouse(940, 1040),
    with_finger(820, 1180),
    with_finger(768, 1024),
    with_finger(844, 390),
  )
  tab = screen.open(barn_puzzle)
  tab.click("Send her home")
  skip = tab.bounding_box("Skip to the end")
  expect becomes_true(3s, () => tab.is_visible("Next afternoon"))
  wait(500ms)
  screen.press_at(tab, middle(skip))
  expect tab.count(css(".hindsight p")) == 0

  send_from(tab, "Barn", ["Home–Oak"])
  send_from(tab, "School", ["Barn–Oak", "Pond–School"])
  click_each(tab, ["Go picking", "School", "Barn", "Oak", "Home", "Set out"])
  expect tab.is_visible("You watched for 3 afternoons. Gran alone needs 3.")
  expect tab.count(css(".won")) == 3
}

test "really asking her, two seconds after Tansy gets home, counts as her help" {
  set_time_limit(120s)
  screen = each(with_mouse(940, 1040), with_finger(820, 1180))
  tab = screen.open(barn_puzzle)
  send_from(tab, "School", [])
  wait(2s)
  screen.press_at(tab, middle(tab.bounding_box("What would Gran have tried?")))
  expect tab.texts(css(".hindsight p")) == [
    "Gran would have started Tansy at the School, and closed Barn–Oak and Pond–School.",
    "Her setup could have left at most 26 of 72 hidings, and yours 47.",
  ]

  send_from(tab, "Barn", ["Home–Oak"])
  send_from(tab, "School", ["Barn–Oak", "Pond–School"])
  click_each(tab, ["Go picking", "School", "Barn", "Oak", "Home", "Set out"])
  expect tab.is_visible("You watched for 3 afternoons, with Gran's help. Gran alone needs 3.")
  expect tab.count(css(".won")) == 2
}
