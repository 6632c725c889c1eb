import test_tabs { css, open_tab }
import ./playing { barn_puzzle, click_each, pick_by_the_barn, pips, send_from }

with test_tabs

test "a link doesn't open another village's game that has the same number" {
  tab = open_tab(barn_puzzle)
  send_from(tab, "School", [])
  tab.visit("/?village=2&puzzle=1")
  expect tab.is_visible("Afternoon 1 of 10") and tab.texts(css(".hidings b")) == ["1,872"]
}

test "a link that makes no sense still opens a game" {
  tab = open_tab(each("/?village=0", "/?village=9&puzzle=x", "/?puzzle=72", "/?puzzle=-1"))
  expect tab.is_visible("Afternoon 1 of 7")
}

const bad_link_notice = "That link doesn't lead to a puzzle, so here's another."

const bad_links: List<Text> = [
  "/?village=1&puzzle=2",       // This hiding isn't fair.
  "/?village=1&code=2a61ec51",  // That's its code.
  "/?village=1&code=f9626f33",  // This would be the one after the last.
  "/?village=1&puzzle=x",
  "/?village=1&code=!!",
  "/?village=1&code=",
  "/?village=1&code=71",
  "/?village=1&code=!!&puzzle=1",
  "/?village=9&puzzle=71",  // A puzzle means nothing without its village.
  "/?puzzle=71",
  "/?code=b0668449",
]

test "a link to no puzzle says so, and isn't left in the address to be passed on" {
  tab = open_tab(barn_puzzle)
  send_from(tab, "School", [])
  expect tab.texts(css(".notice")) == [""]
  tab.visit(each(bad_links))
  expect tab.address() == barn_puzzle and tab.count(css(".entry")) == 1
  expect tab.texts(css(".notice")) == [bad_link_notice]
}

test "in a fresh browser, a bad link's address becomes the code of the puzzle that opens" {
  tab = open_tab(each("/?village=1&puzzle=2", "/?village=1&code=!!"))
  expect tab.texts(css(".notice")) == [bad_link_notice]
  friend = open_tab(tab.address(), browser: "friend")
  expect friend.address() == tab.address() and friend.texts(css(".notice")) == [""]
  expect tab.address().starts_with("/?village=1&code=")
}

test "an old link opens its kept game under its code, and a number beside a code doesn't count" {
  tab = open_tab(barn_puzzle)
  send_from(tab, "School", [])
  click_each(tab, ["New puzzle", "Start afresh"])
  tab.visit(each("/?village=1&puzzle=1", barn_puzzle + "&puzzle=71", barn_puzzle + "&puzzle=2"))
  expect tab.address() == barn_puzzle and tab.texts(css(".notice")) == [""]
  expect tab.texts(css(".entry b")) == ["School → Barn → Oak → Home"]
}

test "Back leads from a friend's link to the very first game" {
  tab = open_tab("/?village=2")
  expect tab.texts(css(".notice")) == [""]
  send_from(tab, "School", [])
  tab.visit("/?village=2&puzzle=43")
  send_from(tab, "Barn", [])
  tab.back()
  expect tab.attribute("School", "aria-pressed") == "true" and tab.count(css(".entry")) == 1
}

test "the link in README.md has its berries where they've always been" {
  tab = open_tab(each("/?village=2&code=f75b068a", "/?village=2&puzzle=43"))
  click_each(tab, ["Go picking", "Barn", "Forge", "Well", "Dovecote", "Mill", "Home", "Set out"])
  tab.click("Chance it")
  expect tab.texts(css(".report p")) == [
    "You picked 9 handfuls, which just fills the basket.",
    "You watched for 0 afternoons. Gran alone needs 6.",
  ]
  expect ["Barn–Forge", "Dovecote–Well", "Home–Mill"].map(lane => pips(tab, lane).0) == [4, 3, 2]
  tab.click("Challenge a friend")
  expect tab.copied() is some(link) and link.ends_with("/?village=2&code=f75b068a")
}

test "the address names a puzzle by a code, which opens it in another browser" {
  address = open_tab("/?village=1&puzzle=1").address()
  expect address.starts_with("/?village=1&code=") and not address.contains("puzzle")

  tab = open_tab(address, browser: "friend")
  send_from(tab, "School", [])
  expect tab.texts(css(".route")) == ["School → Barn → Oak → Home"]
  expect tab.texts(css(".hidings b")) == ["20"]
  pick_by_the_barn(tab)
  tab.click("Chance it")
  expect tab.is_visible("You picked 5 handfuls, which just fills the basket.")
  tab.click("Challenge a friend")
  expect tab.copied() is some(link) and link.starts_with("http") and link.ends_with(address)
}
