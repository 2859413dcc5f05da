import test_tabs { css, wait }
import ../rules/logbook { Logbook }
import ../test_helpers/playing {
  chart_column, launch, open_game, open_saved, send, set_balloon, text_of, wait_for_landing,
}

with test_tabs

test "the forecast follows the settings and the address, and holds still during a flight" {
  set_time_limit(120s)
  tab = open_game()
  wait(10s)

  // By the rings' readings, with a calm in the lowest layer, it lands at (-1891, -1190).
  expect text_of(tab, ".outlook p")
    == "The chart says 540 m NW of Pumice Green, give or take 570 m each way."
  tab.click("Mail for Gull Quay")
  expect text_of(tab, ".outlook p")
    == "The chart says 2,510 m WNW of Gull Quay, give or take 570 m each way."

  tab.click("Mail for Pumice Green")
  set_balloon(tab, 1_500, 5, 6)
  expect chart_column(tab, ":is(.ridden > .height)")
    == ["1,500 m", "1,200 m", "900 m", "600 m", "300 m"]
  promise = "The chart says 410 m E of Pumice Green, give or take 810 m each way."
  expect text_of(tab, ".outlook p") == promise
  tab.click("Release for Pumice Green")
  wait(6s)
  expect text_of(tab, ".outlook p") == promise

  // The same settings are now known to within 0.2 m/s, for all of their 824 seconds.
  wait_for_landing(tab)
  expect text_of(tab, ".outlook p")
    == "The chart says 1,620 m WNW of Gull Quay, give or take 170 m each way. Pumice Green would get it there."
}

test "once three flights have been through its layers, a forecast is exact" {
  set_time_limit(120s)
  tab = open_game()
  tab.click("Fast flights")
  for _ in 0..3 { send(tab, "Pumice Green", 600, 9, 1) }
  expect text_of(tab, ".outlook p")
    == "The chart is sure that it will land 1,250 m NE of Pumice Green."
  expect text_of(tab, ".news") == "Lost in the wilds, 1,250 m NE of Pumice Green."
}

test "a slow flight through uncharted heights has no forecast, until the rings have been up there" {
  tab = open_game()
  set_balloon(tab, 2_700, 3, 5)
  expect text_of(tab, ".outlook p") == "It could land anywhere. Too much of its route is uncharted."
  wait(10s)
  expect text_of(tab, ".outlook p").starts_with("The chart says")
}

test "aiming at another waiting village offers to send its mail instead" {
  tab = open_game()
  expect tab.count(css(".readdress")) == 0
  wait(10s)
  set_balloon(tab, 2_400, 5, 4)
  tab.click("That's Great Kettle. Send their mail instead?")
  expect tab.is_enabled("Release for Great Kettle") and tab.count(css(".readdress")) == 0
}

// After these, the chart is exact up to 2,400 m, and only Great Kettle is waiting.
const day_15 = Logbook {
  day_number: 15,
  launches: [
    launch(:gull_quay, 600, 4, 7),
    launch(:pumice_green, 2_400, 6, 7),
    launch(:saltmarsh, 2_700, 5, 6),
    launch(:ashby, 3_000, 2, 5),
  ],
}

test "the pencil names a village that would get the parcel, even one that has no mail or has had it" {
  tab = open_saved(day_15)
  for (meters, lift, parachute, ending) in [
    (1_200, 4, 3, "390 m NE of Great Kettle. Little Kettle would get it there."),
    (600, 4, 7, "1,430 m SW of Great Kettle. Gull Quay would get it there."),
    (1_500, 3, 6, "330 m SW of Great Kettle."),
  ] {
    set_balloon(tab, meters, lift, parachute)
    expect text_of(tab, ".outlook p") == "The chart is sure that it will land {ending}"
    expect tab.count(css(".readdress")) == 0
  }
}

test "a parcel that could land anywhere gets no warning and no offer" {
  tab = open_saved(Logbook { day_number: 5 })
  wait(10s)
  set_balloon(tab, 3_000, 1, 9)
  expect text_of(tab, ".outlook p") == "It could land anywhere. Too much of its route is uncharted."
  expect tab.count(css(".readdress")) == 0
}

test "a waiting village is named and offered, unless the parcel is for it or the pencil is off" {
  tab = open_game()
  wait(10s)
  set_balloon(tab, 2_100, 3, 9)
  expect text_of(tab, ".outlook p").ends_with("each way. Gull Quay would get it there.")
  expect text_of(tab, ".readdress") == "That's Gull Quay. Send their mail instead?"
  tab.click(each("Pencil in the route", "Mail for Gull Quay"))
  expect not tab.has_text(css(".outlook"), "would get it") and tab.count(css(".readdress")) == 0
}

test "the pencil goes by the chart, and doesn't give away where a parcel will really go" {
  set_time_limit(120s)
  tab = open_game()
  tab.click("Fast flights")
  wait(10s)
  set_balloon(tab, 900, 5, 6)
  expect text_of(tab, ".outlook p").ends_with("each way.") and tab.count(css(".readdress")) == 0
  send(tab, "Pumice Green", 900, 5, 6)
  expect text_of(tab, ".ledger .fate") == "Went to Saltmarsh"
}

test "a double click releases one balloon, and nothing can be changed while it's up" {
  tab = open_game()
  tab.double_click("Release for Pumice Green")
  expect text_of(tab, ".supply") == "7 left"
  for control in ["In the air…", "Let go at", "Lift", "Parachute", "Mail for Gull Quay"] {
    expect tab.is_disabled(control)
  }
}
