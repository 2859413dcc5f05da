import test_tabs { css, wait }
import ../test_helpers/playing { chart_column, open_game }

with test_tabs

test "the chart fills in as the first ring rises, apart from the heights that rings don't reach" {
  tab = open_game()
  expect chart_column(tab, ".way") == ["to S", "to WNW", "to NW"]
  wait(10s)
  expect tab.is_visible("Muggy air. The rings melt at 2,700\u{a0}m.")
  expect tab.texts(css(".wind-chart .blank .height")) == ["3,000 m", "300 m"]

  // A ring's reading is rounded to 1.5 m/s each way, so the top one is (0, 105).
  expect chart_column(tab, ".way")
    == ["to N", "to ENE", "to NNE", "to SSE", "to ESE", "to S", "to WNW", "to NW"]
  expect chart_column(tab, ".speed")
    == ["~11 m/s", "~8 m/s", "~7 m/s", "~9 m/s", "~8 m/s", "~9 m/s", "~8 m/s", "~6 m/s"]
  expect tab.attribute(css(".wind-chart li:nth-child(9) path"), "transform") == "rotate(315)"
}
