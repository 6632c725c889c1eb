import test_tabs { BoundingBox, css, open_tab }
import ../playing { barn_puzzle, forks, pencil_in, send_from }
import ../screens { Pointer, middle, small_phone }

with test_tabs

test "while planning, the map marks each place from which she could go more than one way" {
  tab = open_tab(barn_puzzle)
  expect not forks(tab).is_empty()
  tab.click("Send her home")
  expect forks(tab) == []
  tab.click("Skip to the end")
  expect forks(tab) == []
  tab.click("Next afternoon")
  expect forks(tab) == ["Church 2"] and tab.attribute("Church", "aria-description") == "2 ways"
  tab.click("Home–Oak")
  expect forks(tab) == ["Barn 2", "Church 2", "School 2"]
  tab.click("Go picking")
  expect forks(tab) == []
}

test "if no place is marked, the forecast says that other gates are needed" {
  tab = open_tab(barn_puzzle)
  send_from(tab, "School", [])
  tab.click("Next afternoon")
  expect tab.texts(css(".forecast p"))
    == ["The notebook already knows which way she'd go. Try another start, or other gates."]
  tab.click("Church–Mill")
  expect forks(tab) == []
    and tab.texts(css(".forecast p")) == [
      "The notebook already knows which way she'd go, wherever she starts. Other gates are needed.",
    ]
}

test "in the largest village, every place but Home is marked at first" {
  set_time_limit(120s)
  marked = forks(open_tab("/?village=3&code=e2dbb154"))
  expect marked.size == 13 and not marked.any(fork => fork.starts_with("Home"))
  for fork in ["Barn 15", "School 15", "Inn 3", "Orchard 2", "Stones 2"] { expect marked.has(fork) }
}

// Not every place is marked at once, so the School's mark is moved to each of the others.
test "on a phone, no place's mark touches a name or a sign" {
  set_time_limit(120s)
  (village, guess) = each((1, "2 on Barn–Oak"), (2, "2 on Barn–Forge"), (3, "5 on Barn–Hives"))
  tab = small_phone(each(Pointer.all)).open("/?village={village}")
  pencil_in(tab, [guess])  // That widens the marks.
  mark = tab.bounding_box(css("[aria-label=School] .fork"))
  school = middle(tab.bounding_box(css("[aria-label=School] .green")))
  marks = tab.bounding_boxes(css(".place:not([aria-label=Home]) .green")).map(green => {
    (x, y) = middle(green)
    BoundingBox { ..mark, x: mark.x + x - school.0, y: mark.y + y - school.1 }
  })

  others = tab.bounding_boxes(css(".map :is(.nameplate, .milestone, .pip-board)"))
  expect marks.filter(moved => others.any(other => other.overlaps(moved))) == []
  expect not tab.overflows_horizontally(css("html"))
}
