// The player's moves, and what comes of them.
import test_tabs { css, wait }
import ./test_helpers/playing {
  chart_column, expect_called_off, four_deliveries, leave_report, open_game, open_saved, send,
  set_balloon, short_hop, text_of, wait_for_landing,
}

with test_tabs

test "a parcel rises, floats down and is delivered, and its flight is on the chart" {
  set_time_limit(120s)
  tab = open_game()
  set_balloon(tab, 1_500, 5, 6)
  expect text_of(tab, ".reading b") == "1,500 m | 5 kg | 6 m²"
  tab.click("Release for Pumice Green")
  expect text_of(tab, ".news") == "The parcel for Pumice Green is climbing to 1,500 m…"
  expect text_of(tab, ".supply") == "7 left"
  wait(6s)
  expect text_of(tab, ".news") == "It has let go, and the parcel is floating down…"
  expect text_of(tab, ".tally") == "0 of 5 delivered" and text_of(tab, ".ledger .fate") == ""

  // It lands 329.5 m east and 140.2 m south of the village.
  wait_for_landing(tab)
  expect text_of(tab, ".news") == "Delivered! It came down 360 m ESE of Pumice Green."
  expect text_of(tab, ".tally") == "1 of 5 delivered"
    and text_of(tab, ".ledger .fate") == "Delivered"
  expect tab.is_disabled("Mail for Pumice Green, delivered")
  expect tab.is_enabled("Release for Gull Quay")
  expect chart_column(tab, ".measured") == List.filled(5, "1 flight")
  expect chart_column(tab, ".speed")[4..] == ["7.6 m/s", "9.0 m/s", "7.2 m/s", "7.1 m/s", "1.8 m/s"]
}

test "a parcel that misses is lost or goes astray, and its village still waits" {
  set_time_limit(120s)
  tab = open_game()
  tab.click("Fast flights")
  expect tab.is_visible("No parcel has come down yet.")
  send(tab, "Pumice Green", 1_200, 5, 4)
  expect text_of(tab, ".news") == "Lost in the wilds, 560 m WNW of Pumice Green."
  send(tab, "Pumice Green", 900, 1, 9)
  expect text_of(tab, ".news") == "Lost at sea, 2,990 m NW of Pumice Green."
  send(tab, "Pumice Green", 3_000, 9, 1)
  expect text_of(tab, ".news") == "Lost on the volcano, 1,870 m NE of Pumice Green."
  send(tab, "Pumice Green", 900, 5, 6)
  expect text_of(tab, ".news") == "It went to Saltmarsh by mistake. Pumice Green is still waiting."
  expect text_of(tab, ".tally") == "0 of 5 delivered" and text_of(tab, ".supply") == "4 left"
  expect text_of(tab, ".ledger .fate")
    == "Lost in the wilds | Lost at sea | Lost on the volcano | Went to Saltmarsh"
  expect text_of(tab, ".ledger .pin") == "1 | 2 | 3 | 4"
  expect tab.texts(css(".ledger b")) == List.filled(4, "Pumice Green")
  expect tab.texts(css(".ledger small"))[1] == "900 m · 1 kg · 9 m²"
  expect chart_column(tab, "small")[5..]
    == ["1 flight", "2 flights", "4 flights", "4 flights", "4 flights"]
}

test "the village that was picked stays picked until it has its mail, and the settings stay too" {
  set_time_limit(120s)
  tab = open_game()
  tab.click("Fast flights")
  send(tab, "Great Kettle", 600, 9, 1)
  expect text_of(tab, ".ledger .fate") == "Lost in the wilds"
  expect text_of(tab, ".reading b, .release") == "600 m | 9 kg | 1 m² | Release for Great Kettle"
  set_balloon(tab, 2_400, 6, 5)
  tab.click("Release for Great Kettle")
  wait_for_landing(tab)
  expect text_of(tab, ".reading b, .release") == "2,400 m | 6 kg | 5 m² | Release for Pumice Green"
}

test "a day starts over with its first village, whichever was picked last" {
  tab = open_saved(Logbook { launches: List.filled(7, short_hop) })
  send(tab, "Windlass", 600, 9, 1)
  leave_report(tab, "Try this day again")
  expect tab.is_enabled("Release for Pumice Green")
}

test "Call it a day comes with the first release, and ends the try with no question asked" {
  set_time_limit(120s)
  tab = open_game()
  expect not tab.is_visible("Call it a day")
  send(tab, "Pumice Green", 1_200, 5, 4)
  tab.click("Call it a day")
  expect_called_off(tab, 0, "1 balloon flown: 0 delivered, 1 lost.")
  expect tab.count(css(".day-report li")) == 5
}

test "a balloon that's up lands at once and counts, whichever tab ends the try" {
  set_time_limit(120s)
  tabs = [open_saved(Logbook { launches: four_deliveries[..2] }), open_game()]
  set_balloon(tabs[0], 2_400, 6, 5)
  tabs[0].click("Release for Great Kettle")
  wait(1s)
  expect tabs[0].is_visible("In the air…")
  tabs[each(0, 1)].click("Call it a day")
  for tab in tabs {
    expect_called_off(tab, 1, "3 balloons flown: 3 delivered.")
    expect text_of(tab, ".total-stars") == "★ 1" and text_of(tab, ".news").starts_with("Delivered!")
  }
}
