import test_tabs { BrowserTab, css, open_tab }
import ../playing { barn_puzzle, click_each }

with test_tabs

const all_lines: List<Text> = ["footprints", "trail", "passed-up", "picking", "better-walk"]

fn lines_after(tab: BrowserTab, presses: [Str]) -> Text {
  click_each(tab, presses)
  all_lines.filter(line => tab.count(css(".map .{line}")) > 0).join(" ")
}

// Each line has one meaning, so it may be drawn only where that's true.
test "at each stage of a game, the map has just the lines that mean something there" {
  (walk, at_the_end): (List<Str>, Str) = each(
    (["School", "Barn", "Oak", "Home"], "picking"),
    (["Barn", "Oak", "Home"], "picking better-walk"),
    (["Pond", "Home"], "picking better-walk"),
  )
  tab = open_tab(barn_puzzle)
  expect lines_after(tab, []) == "footprints"
  expect lines_after(tab, ["Send her home", "Skip to the end"]) == "trail passed-up"
  expect lines_after(tab, ["Next afternoon"]) == "footprints"
  expect lines_after(tab, ["Go picking"] + walk) == "picking"
  expect lines_after(tab, ["Set out", "Chance it"]) == at_the_end
  expect lines_after(tab, [css(".entry")]) == "trail passed-up"
  expect lines_after(tab, ["Back to the basket"]) == at_the_end
}
