import test_tabs { css, wait }
import ../rules/logbook { Logbook }
import ../test_helpers/playing { launch, open_game, open_saved, send, set_balloon, text_of }

with test_tabs

// After these, the chart is exact up to 2,400 m, and only Great Kettle is waiting.
const day_15 = Logbook {
  day_number: 15,
  launches: [
    launch(:gull_quay, 600, 4, 7),
    launch(:pumice_green, 2_400, 6, 7),
    launch(:saltmarsh, 2_700, 5, 6),
    launch(:ashby, 3_000, 2, 5),
  ],
}

test "the pencil names a village that would get the parcel, even one that has no mail or has had it" {
  tab = open_saved(day_15)
  for (meters, lift, parachute, ending) in [
    (1_200, 4, 3, "390 m NE of Great Kettle. Little Kettle would get it there."),
    (600, 4, 7, "1,430 m SW of Great Kettle. Gull Quay would get it there."),
    (1_500, 3, 6, "330 m SW of Great Kettle."),
  ] {
    set_balloon(tab, meters, lift, parachute)
    expect text_of(tab, ".outlook p") == "The chart is sure that it will land {ending}"
    expect tab.count(css(".readdress")) == 0
  }
}

test "a parcel that could land anywhere gets no warning and no offer" {
  tab = open_saved(Logbook { day_number: 5 })
  wait(10s)
  set_balloon(tab, 3_000, 1, 9)
  expect text_of(tab, ".outlook p") == "It could land anywhere. Too much of its route is uncharted."
  expect tab.count(css(".readdress")) == 0
}

test "a waiting village is named and offered, unless the parcel is for it or the pencil is off" {
  tab = open_game()
  wait(10s)
  set_balloon(tab, 2_100, 3, 9)
  expect text_of(tab, ".outlook p").ends_with("each way. Gull Quay would get it there.")
  expect text_of(tab, ".readdress") == "That's Gull Quay. Send their mail instead?"
  tab.click(each("Pencil in the route", "Mail for Gull Quay"))
  expect not tab.has_text(css(".outlook"), "would get it") and tab.count(css(".readdress")) == 0
}

test "the pencil goes by the chart, and doesn't give away where a parcel will really go" {
  set_time_limit(120s)
  tab = open_game()
  tab.click("Fast flights")
  wait(10s)
  set_balloon(tab, 900, 5, 6)
  expect text_of(tab, ".outlook p").ends_with("each way.") and tab.count(css(".readdress")) == 0
  send(tab, "Pumice Green", 900, 5, 6)
  expect text_of(tab, ".ledger .fate") == "Went to Saltmarsh"
}
