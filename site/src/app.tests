import test_tabs { css, wait }
import ./test_helpers/playing {
  chart_column, open_game, send, set_balloon, text_of, wait_for_landing,
}

with test_tabs

test "the island is drawn in a blue sea" {
  tab = open_game()
  wait(1s)
  sea = tab.color_at(css("canvas"), 5.0, tab.bounding_box(css("canvas")).height - 5.0)
  expect sea.b > sea.g > sea.r
}

test "the chart fills in as the first ring rises, apart from the heights that rings don't reach" {
  tab = open_game()
  expect chart_column(tab, ".way") == ["to S", "to WNW", "to NW"]
  wait(10s)
  expect tab.is_visible("Muggy air. The rings melt at 2,700\u{a0}m.")
  expect tab.texts(css(".wind-chart .blank .height")) == ["3,000 m", "300 m"]

  // A ring's reading is rounded to 1.5 m/s each way, so the top one is (0, 105).
  expect chart_column(tab, ".way")
    == ["to N", "to ENE", "to NNE", "to SSE", "to ESE", "to S", "to WNW", "to NW"]
  expect chart_column(tab, ".speed")
    == ["~11 m/s", "~8 m/s", "~7 m/s", "~9 m/s", "~8 m/s", "~9 m/s", "~8 m/s", "~6 m/s"]
  expect tab.attribute(css(".wind-chart li:nth-child(9) path"), "transform") == "rotate(315)"
}

test "a parcel rises, floats down and is delivered, and its flight is on the chart" {
  set_time_limit(120s)
  tab = open_game()
  set_balloon(tab, 1_500, 5, 6)
  expect text_of(tab, ".reading b") == "1,500 m | 5 kg | 6 m²"
  tab.click("Release for Pumice Green")
  expect text_of(tab, ".news") == "The parcel for Pumice Green is climbing to 1,500 m…"
  expect text_of(tab, ".supply") == "7 left"
  wait(6s)
  expect text_of(tab, ".news") == "It has let go, and the parcel is floating down…"
  expect text_of(tab, ".tally") == "0 of 5 delivered" and text_of(tab, ".ledger .fate") == ""

  // It lands 329.5 m east and 140.2 m south of the village.
  wait_for_landing(tab)
  expect text_of(tab, ".news") == "Delivered! It came down 360 m ESE of Pumice Green."
  expect text_of(tab, ".tally") == "1 of 5 delivered"
    and text_of(tab, ".ledger .fate") == "Delivered"
  expect tab.is_disabled("Mail for Pumice Green, delivered")
  expect tab.is_enabled("Release for Gull Quay")
  expect chart_column(tab, ".measured") == List.filled(5, "1 flight")
  expect chart_column(tab, ".speed")[4..] == ["7.6 m/s", "9.0 m/s", "7.2 m/s", "7.1 m/s", "1.8 m/s"]
}

test "a parcel that misses is lost or goes astray, and its village still waits" {
  set_time_limit(120s)
  tab = open_game()
  tab.click("Fast flights")
  expect tab.is_visible("No parcel has come down yet.")
  send(tab, "Pumice Green", 1_200, 5, 4)
  expect text_of(tab, ".news") == "Lost in the wilds, 560 m WNW of Pumice Green."
  send(tab, "Pumice Green", 900, 1, 9)
  expect text_of(tab, ".news") == "Lost at sea, 2,990 m NW of Pumice Green."
  send(tab, "Pumice Green", 3_000, 9, 1)
  expect text_of(tab, ".news") == "Lost on the volcano, 1,870 m NE of Pumice Green."
  send(tab, "Pumice Green", 900, 5, 6)
  expect text_of(tab, ".news") == "It went to Saltmarsh by mistake. Pumice Green is still waiting."
  expect text_of(tab, ".tally") == "0 of 5 delivered" and text_of(tab, ".supply") == "4 left"
  expect text_of(tab, ".ledger .fate")
    == "Lost in the wilds | Lost at sea | Lost on the volcano | Went to Saltmarsh"
  expect text_of(tab, ".ledger .pin") == "1 | 2 | 3 | 4"
  expect tab.texts(css(".ledger b")) == List.filled(4, "Pumice Green")
  expect tab.texts(css(".ledger small"))[1] == "900 m · 1 kg · 9 m²"
  expect chart_column(tab, "small")[5..]
    == ["1 flight", "2 flights", "4 flights", "4 flights", "4 flights"]
}

test "a double click releases one balloon, and nothing can be changed while it's up" {
  tab = open_game()
  tab.double_click("Release for Pumice Green")
  expect text_of(tab, ".supply") == "7 left"
  for control in ["In the air…", "Let go at", "Lift", "Parachute", "Mail for Gull Quay"] {
    expect tab.is_disabled(control)
  }
}

test "a fast flight takes a fifth of the time, and lands in the same place" {
  tab = open_game()
  tab.click("Fast flights")
  set_balloon(tab, 1_500, 5, 6)
  tab.click("Release for Pumice Green")
  wait(3s)
  expect text_of(tab, ".news") == "Delivered! It came down 360 m ESE of Pumice Green."
}

test "the forecast follows the settings and the address, and holds still during a flight" {
  set_time_limit(120s)
  tab = open_game()
  wait(10s)

  // By the rings' readings, with a calm in the lowest layer, it lands at (-1891, -1190).
  expect text_of(tab, ".outlook p")
    == "The chart says 540 m NW of Pumice Green, give or take 570 m each way."
  tab.click("Mail for Gull Quay")
  expect text_of(tab, ".outlook p")
    == "The chart says 2,510 m WNW of Gull Quay, give or take 570 m each way."

  tab.click("Mail for Pumice Green")
  set_balloon(tab, 1_500, 5, 6)
  expect chart_column(tab, ":is(.ridden > .height)")
    == ["1,500 m", "1,200 m", "900 m", "600 m", "300 m"]
  promise = "The chart says 410 m E of Pumice Green, give or take 810 m each way."
  expect text_of(tab, ".outlook p") == promise
  tab.click("Release for Pumice Green")
  wait(6s)
  expect text_of(tab, ".outlook p") == promise

  // The same settings are now known to within 0.2 m/s, for all of their 824 seconds.
  wait_for_landing(tab)
  expect text_of(tab, ".outlook p")
    == "The chart says 1,620 m WNW of Gull Quay, give or take 170 m each way. Pumice Green would get it there."
}

test "once three flights have been through its layers, a forecast is exact" {
  set_time_limit(120s)
  tab = open_game()
  tab.click("Fast flights")
  for _ in 0..3 { send(tab, "Pumice Green", 600, 9, 1) }
  expect text_of(tab, ".outlook p")
    == "The chart is sure that it will land 1,250 m NE of Pumice Green."
  expect text_of(tab, ".news") == "Lost in the wilds, 1,250 m NE of Pumice Green."
}

test "the help doesn't take a sure forecast, which has no square, for one that could land anywhere" {
  tab = open_game()
  tab.click("How to play")
  expect not tab.has_text(css("dialog"), "If there's no square, it could land anywhere.")
  expect tab.has_text(css("dialog"), "The square shrinks to nothing as the chart gets surer.")
}

test "the help explains marks and gas" {
  tab = open_game()
  tab.click("How to play")
  for words in ["A fragile parcel breaks if", "an urgent one is late if", "uses its lift in gas"] {
    expect tab.has_text(css("dialog"), words)
  }
}

test "the help mentions calling it a day" {
  tab = open_game()
  tab.click("How to play")
  expect tab.has_text(css("dialog"), "Call it a day. Once you've released a balloon")
}

test "aiming at another waiting village offers to send its mail instead" {
  tab = open_game()
  expect tab.count(css(".readdress")) == 0
  wait(10s)
  set_balloon(tab, 2_400, 5, 4)
  tab.click("That's Great Kettle. Send their mail instead?")
  expect tab.is_enabled("Release for Great Kettle") and tab.count(css(".readdress")) == 0
}

test "the help opens, and closes by its button or by Escape" {
  tab = open_game()
  tab.click("How to play")
  expect tab.has_text(css("dialog"), "5 villages are waiting for mail, and you have 8 balloons.")
  tab.click("Back to the post")
  expect tab.count(css("dialog")) == 0
  tab.click("How to play")
  tab.press("escape")
  expect tab.count(css("dialog")) == 0
}

test "on a phone, the island and the release button fit on one screen" {
  tab = open_game()
  tab.resize(390, 800)
  button = tab.bounding_box("Release for Pumice Green")
  expect button.y + button.height <= 800.0 and not button.overlaps(tab.bounding_box(css("canvas")))
  expect not tab.overflows_horizontally(css("html"))
}

test "a slow flight through uncharted heights has no forecast, until the rings have been up there" {
  tab = open_game()
  set_balloon(tab, 2_700, 3, 5)
  expect text_of(tab, ".outlook p") == "It could land anywhere. Too much of its route is uncharted."
  wait(10s)
  expect text_of(tab, ".outlook p").starts_with("The chart says")
}

test "clicking about at random breaks nothing" {
  set_time_limit(120s)
  open_game().run_random_steps(40)
}
