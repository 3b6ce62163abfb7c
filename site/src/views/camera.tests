import test_tabs { BrowserTab, css, open_tab }
import ../helpers/page { shoot }

with test_tabs

// The gaps at which the chart flags this wagon.
fn flagged(tab: BrowserTab, wagon: Str) -> List<Int> {
  List.filled_by(9, i => i + 1).filter(gap => tab.count(css("#gap-{gap} ~ .short.{wagon}")) > 0)
}

test "the chart flags each turn that would be stopped short, keeps its number, and says why" {
  tab = open_tab("/?scene=11&film=1")
  expect flagged(tab, "ada") == [1, 7, 8] and flagged(tab, "bess") == [1, 7, 8]
  expect flagged(tab, "clem") == [1, 3, 4, 8] and tab.count(css(".dial .short")) == 10
  expect tab.texts(css(".short.clem")) == ["+5", "+3", "−4", "+4"]
  expect tab.is_visible("Stopped short, by a fence or another wagon")
  expect tab.attribute("Gap 7", "aria-description") == "Stopped short: Ada, Bess"
  expect tab.attribute("Gap 2", "aria-description") is none
}

test "the flags follow the wagons, and a roll that just reaches the fence has none" {
  // Ada starts one square from the fence behind her, and gaps 6 to 9 turn −4 to −1.
  tab = open_tab("/?scene=1")
  expect flagged(tab, "ada") == [6, 7, 8]
  shoot(tab, [2])
  expect flagged(tab, "ada") == [6]
}
