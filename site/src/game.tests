// The player's moves, and what comes of them.
import test_tabs { css, wait }
import ./test_helpers/playing {
  expect_called_off, four_deliveries, leave_report, open_game, open_saved, send, set_balloon,
  short_hop, text_of,
}

with test_tabs

test "a day starts over with its first village, whichever was picked last" {
  tab = open_saved(Logbook { launches: List.filled(7, short_hop) })
  send(tab, "Windlass", 600, 9, 1)
  leave_report(tab, "Try this day again")
  expect tab.is_enabled("Release for Pumice Green")
}

test "Call it a day comes with the first release, and ends the try with no question asked" {
  set_time_limit(120s)
  tab = open_game()
  expect not tab.is_visible("Call it a day")
  send(tab, "Pumice Green", 1_200, 5, 4)
  tab.click("Call it a day")
  expect_called_off(tab, 0, "1 balloon flown: 0 delivered, 1 lost.")
  expect tab.count(css(".day-report li")) == 5
}

test "a balloon that's up lands at once and counts, whichever tab ends the try" {
  set_time_limit(120s)
  tabs = [open_saved(Logbook { launches: four_deliveries[..2] }), open_game()]
  set_balloon(tabs[0], 2_400, 6, 5)
  tabs[0].click("Release for Great Kettle")
  wait(1s)
  expect tabs[0].is_visible("In the air…")
  tabs[each(0, 1)].click("Call it a day")
  for tab in tabs {
    expect_called_off(tab, 1, "3 balloons flown: 3 delivered.")
    expect text_of(tab, ".total-stars") == "★ 1" and text_of(tab, ".news").starts_with("Delivered!")
  }
}
