import test_tabs { BrowserTab, css }
import ../playing {
  answer, barn_puzzle, diary_page, pencil_in, question, send_from, solve_barn_puzzle, standing,
}
import ../screens { with_finger }

with test_tabs

// How high Patches, Lanes and Diary are. It ends on Diary.
fn heights(tab: BrowserTab) -> List<F64> {
  ["Patches", "Lanes", "Diary"].map(part => {
    tab.tap(part)
    tab.bounding_box(css(".pages")).height
  })
}

test "a long diary can be read and turned on a tablet on its side" {
  set_time_limit(240s)
  tab = with_finger(1024, 768).open("/?village=3&code=e2dbb154")
  pencil_in(tab, ["5 on Barn–Hives", "Diary"])
  send_from(tab, "School", ["Barn–Forge", "Forge–Pond", "Pond–Well"])
  send_from(tab, "School", ["Forge–Pond", "Mill–Well", "Oak–Orchard"])
  send_from(tab, "School", ["Forge–Pond", "Home–Orchard", "Inn–Well"])
  send_from(tab, "Church", ["Home–Inn", "Pond–Well"])
  send_from(tab, "Barn", ["Church–Forge", "Home–Orchard", "Inn–Pond"])
  send_from(tab, "School", ["Barn–Hives", "Mill–Well"])
  send_from(tab, "Church", ["Dovecote–Mill", "Hives–Oak", "Inn–Well"])
  send_from(tab, "Pond", ["Home–Inn", "Mill–Stones"])

  tab.tap(diary_page(1))
  expect tab.texts(css(".hidings b")) == ["15,060"]
  expect heights(tab).all(height => height >= 150.0)
  tab.tap(question)
  expect not answer(tab).is_empty()
  expect heights(tab).all(height => height >= 150.0)
  tab.tap(diary_page(2))
  expect tab.texts(css(".hidings b")) == ["6,115"]
}

test "a hunch can be pencilled on a tablet on its side" {
  set_time_limit(120s)
  tab = with_finger(1024, 768).open(barn_puzzle)
  solve_barn_puzzle(tab)
  tab.tap("Patches")
  expect tab.bounding_box(css(".pages")).height >= 150.0
  tab.tap("3 on Barn–Oak")
  tab.tap("2 on Barn–School")
  expect standing(tab) == "Your hunch is certain."
}
