import test_tabs { BrowserTab, css, open_blank_tab, open_tab, wait }
import ./playing {
  barn_picking, barn_puzzle, click_each, diary_page, pick_by_the_barn, pick_too_few, pips, question,
  send_from, solve_barn_puzzle, warning,
}
import ./stored { miss_saves, open_with, store_games, stored_games, stored_shelf, ten_begun }

with test_tabs

test "a reload in the middle of her walk still spends the afternoon" {
  tab = open_tab(barn_puzzle)
  tab.click("Send her home")
  tab.visit("/")
  expect tab.is_visible("Afternoon 1: a detour of 3 minutes")
  expect tab.texts(css(".hidings b")) == ["20"]
}

test "each village keeps its own game, and a walk isn't carried between them" {
  tab = open_tab(barn_puzzle)
  send_from(tab, "School", [])
  click_each(tab, ["Go picking", "Barn", "Oak", "Amblewick"])
  expect tab.is_visible("Afternoon 1 of 10") and tab.texts(css(".hidings b")) == ["1,872"]
  tab.click("Go picking")
  expect tab.count(css(".picking")) == 0

  tab.reload()
  expect tab.attribute("Amblewick", "aria-pressed") == "true"
  tab.click("Little Dawdle")
  expect tab.texts(css(".hidings b")) == ["20"] and tab.address().ends_with(barn_puzzle)
}

test "nor is a walk carried into a game that's under way" {
  tab = open_tab(barn_puzzle)
  send_from(tab, "School", [])
  click_each(tab, ["Amblewick", "Go picking", "Barn", "Forge", "Little Dawdle", "Go picking"])
  expect tab.count(css(".route")) == 0 and tab.count(css(".picking")) == 0
}

test "a friend's puzzle is still there after a look at another village" {
  tab = open_tab(barn_puzzle)
  click_each(tab, ["Amblewick", "Little Dawdle"])
  expect tab.address() == barn_puzzle
}

// The ways to come by a game in Little Dawdle, or to play on in it.
type Errand = follow_link | deal | watch | reload

fn run(tab: BrowserTab, errand: Errand) {
  match errand {
    :follow_link => tab.visit(barn_puzzle)
    :reload => tab.reload()
    :deal => playing.deal_again(tab)
    :watch => {
      if tab.is_visible("Next afternoon") { tab.click("Next afternoon") }
      if tab.is_visible("Ask Gran") {
        click_each(tab, ["Ask Gran", "Send her home", "Skip to the end"])
      }
    }
  }
}

test "a village is as it was left, however its game was opened, and whatever another tab does" {
  (tab, other) = (open_tab("/"), open_tab("/"))
  run(tab, each(Errand.all))
  run(other, each(Errand.all))

  left = (tab.address(), tab.texts(css(".entry")))
  click_each(tab, ["Amblewick", "Little Dawdle"])
  expect (tab.address(), tab.texts(css(".entry"))) == left
}

test "a link doesn't open another village's game that has the same number" {
  tab = open_tab(barn_puzzle)
  send_from(tab, "School", [])
  tab.visit("/?village=2&puzzle=1")
  expect tab.is_visible("Afternoon 1 of 10") and tab.texts(css(".hidings b")) == ["1,872"]
}

test "leaving for another village stops her walk" {
  tab = open_tab(barn_puzzle)
  click_each(tab, ["Send her home", "Amblewick"])
  wait(10s)  // That's long enough for any walk to have ended.
  expect tab.is_visible("Afternoon 1 of 10") and tab.count(css(".trail")) == 0
}

test "a new puzzle asks before it takes the place of one that's under way" {
  tab = open_tab(barn_puzzle)
  send_from(tab, "School", [])
  click_each(tab, ["New puzzle", "Cancel"])
  expect tab.count(css(".entry")) == 1
  click_each(tab, ["New puzzle", "Start afresh"])
  tab.reload()
  expect tab.count(css(".entry")) == 0 and not tab.address().ends_with(barn_puzzle)
}

// Little Dawdle has only 40 fair puzzles, so chance alone would soon repeat one.
test "a new puzzle is never one of the last ten" {
  set_time_limit(120s)
  tab = open_tab("/")
  var dealt: List<Text> = [tab.address()]
  for _ in 0..30 {
    tab.click("New puzzle")
    expect not dealt[max(dealt.size - 10, 0)..].has(tab.address())
    dealt.push(tab.address())
  }
}

test "a game that's been played outlasts ten new puzzles" {
  set_time_limit(120s)
  tab = open_tab("/?village=1&puzzle=1")
  send_from(tab, "School", [])
  for _ in 0..10 { playing.deal_again(tab) }
  tab.visit("/?village=1&puzzle=1")
  expect tab.texts(css(".hidings b")) == ["20"] and tab.count(css(".entry")) == 1
}

fn kept_puzzles(tab: BrowserTab) -> List<Size> {
  stored_shelf(tab).games.map(saved => saved.puzzle)
}

test "a full village drops its finished game, and then the one that was just dealt" {
  tab = open_with(ten_begun(), "/")
  playing.deal_again(tab)
  dealt = kept_puzzles(tab)[0]
  expect kept_puzzles(tab)[1..] == [0, 3, 5, 7, 10, 12, 13, 16, 17]
  expect tab.attribute("Little Dawdle", "aria-description") == "3 of 3 rosettes won"

  playing.deal_again(tab)
  expect not kept_puzzles(tab).has(dealt)
  expect kept_puzzles(tab)[1..] == [0, 3, 5, 7, 10, 12, 13, 16, 17]
}

test "a game that's only opened, by its link, is no longer the oldest" {
  tab = open_with(ten_begun(), "/")
  tab.visit("/?village=1&puzzle=17")
  expect kept_puzzles(tab) == [17, 0, 3, 5, 7, 10, 12, 13, 1, 16]
}

test "leaving a game that isn't begun costs no begun one, though another tab has dropped it" {
  (tab, other) = (open_with(ten_begun(), "/"), open_blank_tab())
  tab.visit("/?village=1&puzzle=71")
  other.visit(barn_puzzle)
  send_from(other, "School", [])
  tab.click("Amblewick")
  expect kept_puzzles(tab)[1..] == [1, 0, 3, 5, 7, 10, 12, 13, 16, 17]
}

test "a win is remembered, and can be sent to a friend" {
  tab = open_tab(barn_puzzle)
  solve_barn_puzzle(tab)
  pick_by_the_barn(tab)
  tab.visit("/")
  expect tab.is_visible("Jam for tea!")
  tab.click("Challenge a friend")
  expect tab.copied() is some(link) and link.starts_with("http") and link.ends_with(barn_puzzle)

  tab.click("On to Amblewick")
  expect tab.count(css(".best .earned")) == 3
  expect tab.attribute("Little Dawdle", "aria-description") == "3 of 3 rosettes won"
}

test "two tabs on one puzzle share its afternoons" {
  (one, other) = (open_tab(barn_puzzle), open_tab(barn_puzzle))
  send_from(one, "School", [])
  send_from(other, "Barn", ["Home–Oak"])
  expect one.count(css(".entry")) == 2 and one.texts(css(".hidings b")) == ["6"]
}

// All that shows, but for the warning about a rosette that Gran's help has already cost.
fn all_but_the_warning(tab: BrowserTab) -> Text { tab.screen().replace(" {warning}", "") }

test "another tab that neither watches nor picks changes nothing here, whatever I'm doing" {
  set_time_limit(120s)
  here: List<List<Str>> = [
    [diary_page(1), question],
    ["Home"],
    ["Mill", "Home–Mill"],
    ["Church", "Send her home"],
    ["Go picking", "Barn", "Oak", "Mill"],
  ]
  there: List<List<Str>> = [
    ["Next afternoon", "Ask Gran"],
    [question],
    ["Amblewick", "Little Dawdle"],
  ]
  tab = open_tab(barn_puzzle)
  send_from(tab, "School", ["Barn–Oak", "Pond–School"])
  send_from(tab, "School", [])
  click_each(tab, each(here))
  before = all_but_the_warning(tab)
  click_each(open_tab(barn_puzzle), each(there))
  expect all_but_the_warning(tab) == before
}

test "a game isn't wiped when another tab, which has forgotten it, starts the same puzzle" {
  (one, other) = (open_tab(barn_puzzle), open_tab("/?village=1&puzzle=71"))
  solve_barn_puzzle(one)
  store_games(other, none)
  other.visit(barn_puzzle)
  expect one.count(css(".entry")) == 3 and other.count(css(".entry")) == 3
}

test "a tab that's behind can't undo a picking, and takes up the finished game" {
  elsewhere = open_tab(barn_puzzle, browser: "elsewhere")
  pick_too_few(elsewhere)

  tab = open_tab(barn_puzzle)
  miss_saves(tab, elsewhere)
  moves: List<List<Str>> = [
    ["Send her home"],
    ["Ask Gran"],
    ["Amblewick", "Little Dawdle"],
    barn_picking + ["Chance it"],
  ]
  click_each(tab, each(moves))
  expect tab.is_visible("You picked 3 handfuls, and needed 5.")
  tab.reload()
  expect tab.is_visible("You picked 3 handfuls, and needed 5.") and tab.count(css(".earned")) == 0
}

test "a tab that's ahead keeps its game when it finds a save that it had missed" {
  tab = open_tab(barn_puzzle)
  tab.click("Ask Gran")
  early = stored_games(tab)
  send_from(tab, "School", [])
  store_games(tab, early, is_heard: false)
  send_from(tab, "Barn", ["Home–Oak"])
  tab.reload()
  expect tab.count(css(".entry")) == 2 and tab.texts(css(".hidings b")) == ["6"]
}

test "a guess that's being asked about is dropped if another tab finishes first" {
  (one, other) = (open_tab(barn_puzzle), open_tab(barn_puzzle))
  click_each(one, ["Go picking", "Oak", "Home", "Set out"])
  pick_too_few(other)
  one.click("Chance it")
  expect one.is_visible("You picked 3 handfuls, and needed 5.")
}

test "an afternoon that couldn't be saved is lost on a reload, unless a later one is saved" {
  tab = open_tab(barn_puzzle)
  send_from(tab, "School", [])
  tab.set_storage_full(true)
  send_from(tab, "Barn", ["Home–Oak"])
  expect tab.is_visible("Your changes couldn't be saved on this device.")
  expect tab.texts(css(".hidings b")) == ["6"]

  tab.set_storage_full(false)
  (plays_on, afternoons, hidings) = each((false, 1, "20"), (true, 3, "1"))
  if plays_on { send_from(tab, "School", ["Barn–Oak", "Pond–School"]) }
  tab.reload()
  expect tab.count(css(".entry")) == afternoons and tab.texts(css(".hidings b")) == [hidings]
}

test "a link that makes no sense still opens a game" {
  tab = open_tab(each("/?village=0", "/?village=9&puzzle=x", "/?puzzle=72", "/?puzzle=-1"))
  expect tab.is_visible("Afternoon 1 of 7")
}

const bad_link_notice = "That link doesn't lead to a puzzle, so here's another."

const bad_links: List<Text> = [
  "/?village=1&puzzle=2",       // This hiding isn't fair.
  "/?village=1&code=2a61ec51",  // That's its code.
  "/?village=1&code=f9626f33",  // This would be the one after the last.
  "/?village=1&puzzle=x",
  "/?village=1&code=!!",
  "/?village=1&code=",
  "/?village=1&code=71",
  "/?village=1&code=!!&puzzle=1",
  "/?village=9&puzzle=71",  // A puzzle means nothing without its village.
  "/?puzzle=71",
  "/?code=b0668449",
]

test "a link to no puzzle says so, and isn't left in the address to be passed on" {
  tab = open_tab(barn_puzzle)
  send_from(tab, "School", [])
  expect tab.texts(css(".notice")) == [""]
  tab.visit(each(bad_links))
  expect tab.address() == barn_puzzle and tab.count(css(".entry")) == 1
  expect tab.texts(css(".notice")) == [bad_link_notice]
}

test "in a fresh browser, a bad link's address becomes the code of the puzzle that opens" {
  tab = open_tab(each("/?village=1&puzzle=2", "/?village=1&code=!!"))
  expect tab.texts(css(".notice")) == [bad_link_notice]
  friend = open_tab(tab.address(), browser: "friend")
  expect friend.address() == tab.address() and friend.texts(css(".notice")) == [""]
  expect tab.address().starts_with("/?village=1&code=")
}

test "an old link opens its kept game under its code, and a number beside a code doesn't count" {
  tab = open_tab(barn_puzzle)
  send_from(tab, "School", [])
  click_each(tab, ["New puzzle", "Start afresh"])
  tab.visit(each("/?village=1&puzzle=1", barn_puzzle + "&puzzle=71", barn_puzzle + "&puzzle=2"))
  expect tab.address() == barn_puzzle and tab.texts(css(".notice")) == [""]
  expect tab.texts(css(".entry b")) == ["School → Barn → Oak → Home"]
}

test "Back leads from a friend's link to the very first game" {
  tab = open_tab("/?village=2")
  expect tab.texts(css(".notice")) == [""]
  send_from(tab, "School", [])
  tab.visit("/?village=2&puzzle=43")
  send_from(tab, "Barn", [])
  tab.back()
  expect tab.attribute("School", "aria-pressed") == "true" and tab.count(css(".entry")) == 1
}

test "a reload doesn't hide that Gran was asked" {
  tab = open_tab(barn_puzzle)
  tab.click("Ask Gran")
  tab.reload()
  click_each(tab, ["Go picking", "Oak", "Home", "Set out", "Chance it"])
  expect tab.has_text(css(".report"), "with Gran's help")
}

test "the link in README.md has its berries where they've always been" {
  tab = open_tab(each("/?village=2&code=f75b068a", "/?village=2&puzzle=43"))
  click_each(tab, ["Go picking", "Barn", "Forge", "Well", "Dovecote", "Mill", "Home", "Set out"])
  tab.click("Chance it")
  expect tab.texts(css(".report p")) == [
    "You picked 9 handfuls, which just fills the basket.",
    "You watched for 0 afternoons. Gran alone needs 6.",
  ]
  expect ["Barn–Forge", "Dovecote–Well", "Home–Mill"].map(lane => pips(tab, lane).0) == [4, 3, 2]
  tab.click("Challenge a friend")
  expect tab.copied() is some(link) and link.ends_with("/?village=2&code=f75b068a")
}

// This is what the first version of the game saved, so don't bring it up to date.
const old_shelf = `{"games":[`
  + `{"village":"Amblewick","puzzle":43,"was_helped":true,"walk":null,`
  + `"plans":[{"start":9,"closed":[6,7,12]},{"start":9,"closed":[0,10,16]}]},`
  + `{"village":"Long Tarrying","puzzle":57586,"was_helped":false,`
  + `"plans":[{"start":11,"closed":[0,9,22]}],"walk":{"start":13,"route":[22,21,20,12]}}`
  + `],"best":{"Long Tarrying":1}}`

test "old saves in the larger villages come back as they were played" {
  tab = open_blank_tab()
  store_games(tab, old_shelf)
  tab.visit("/")
  expect tab.texts(css(".entry b"))
    == ["School → Church → Dovecote → Mill → Home", "School → Church → Well → Oak → Mill → Home"]
  expect tab.attribute("Long Tarrying", "aria-description") == "1 of 3 rosettes won"

  tab.click("Long Tarrying")
  expect tab.texts(css(".entry b")) == ["School → Barn → Hives → Oak → Orchard → Home"]
  expect tab.texts(css(".report p")) == [
    "You picked 12 handfuls, and ate the 1 that wouldn't fit.",
    "You watched for 1 afternoon. Gran alone needs 5.",
  ]
}

test "the address names a puzzle by a code, which opens it in another browser" {
  address = open_tab("/?village=1&puzzle=1").address()
  expect address.starts_with("/?village=1&code=") and not address.contains("puzzle")

  tab = open_tab(address, browser: "friend")
  send_from(tab, "School", [])
  expect tab.texts(css(".route")) == ["School → Barn → Oak → Home"]
  expect tab.texts(css(".hidings b")) == ["20"]
  pick_by_the_barn(tab)
  tab.click("Chance it")
  expect tab.is_visible("You picked 5 handfuls, which just fills the basket.")
  tab.click("Challenge a friend")
  expect tab.copied() is some(link) and link.starts_with("http") and link.ends_with(address)
}
