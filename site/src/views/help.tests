import test_tabs { css }
import ../test_helpers/playing { open_game }

with test_tabs

test "the help opens, and closes by its button or by Escape" {
  tab = open_game()
  tab.click("How to play")
  expect tab.has_text(css("dialog"), "5 villages are waiting for mail, and you have 8 balloons.")
  tab.click("Back to the post")
  expect tab.count(css("dialog")) == 0
  tab.click("How to play")
  tab.press("escape")
  expect tab.count(css("dialog")) == 0
}

test "the help doesn't take a sure forecast, which has no square, for one that could land anywhere" {
  tab = open_game()
  tab.click("How to play")
  expect not tab.has_text(css("dialog"), "If there's no square, it could land anywhere.")
  expect tab.has_text(css("dialog"), "The square shrinks to nothing as the chart gets surer.")
}

test "the help explains marks and gas" {
  tab = open_game()
  tab.click("How to play")
  for words in ["A fragile parcel breaks if", "an urgent one is late if", "uses its lift in gas"] {
    expect tab.has_text(css("dialog"), words)
  }
}

test "the help mentions calling it a day" {
  tab = open_game()
  tab.click("How to play")
  expect tab.has_text(css("dialog"), "Call it a day. Once you've released a balloon")
}
