// Ending a try early, as the player sees it.
import json
import test_tabs { css, wait }
import ./rules/logbook { Logbook }
import ./test_helpers/playing {
  expect_called_off, expect_new_try, four_deliveries, leave_report, open_game, open_saved,
  open_saved_text, send, set_balloon, short_hop, text_of,
}
import ./test_helpers/saves { store_text, stored_text }

with test_tabs

const button = "Call it a day"

test "the button comes with the first release, and ends the try with no question asked" {
  set_time_limit(120s)
  tab = open_game()
  expect not tab.is_visible(button)
  send(tab, "Pumice Green", 1_200, 5, 4)
  tab.click(button)
  expect_called_off(tab, 0, "1 balloon flown: 0 delivered, 1 lost.")
  expect tab.count(css(".day-report li")) == 5
}

test "ending a poorer try leaves the day's best in the total" {
  set_time_limit(180s)
  tab = open_saved_text(`{"day_number":2,"earlier_stars":3,"best_stars":2}`)
  expect text_of(tab, ".total-stars") == "★ 5"
  tab.click("Fast flights")
  send(tab, "Pumice Green", 1_500, 1, 1)
  send(tab, "Saltmarsh", 1_200, 2, 1)
  send(tab, "Lantern Head", 900, 1, 5)
  tab.click(button)
  expect_called_off(tab, 1, "3 balloons flown: 3 delivered.")
  expect text_of(tab, ".total-stars, .best") == "★ 5 | Your best today: ★ 2"
  leave_report(tab, "Start Day 3")
  expect text_of(tab, ".mailbag h2, .total-stars") == "Day 3 | ★ 5"
}

test "an older save's try, which has no tank, can be ended for two tabs at once" {
  set_time_limit(120s)
  first = open_saved_text(
    `{"day_number":2,"launches":[{"address":"gull_quay","settings":{"lift":5,"release":8,"parachute":5}}],"earlier_stars":3,"best_stars":0}`
  )
  second = open_game()
  expect text_of(first, ".gas, .supply") == "7 left" and first.is_visible(button)
  second.click(button)
  for tab in [first, second] {
    expect_called_off(tab, 0, "1 balloon flown: 1 delivered.")
    expect text_of(tab, ".total-stars") == "★ 3"
  }
}

test "a balloon that's up lands at once and counts, whichever tab ends the try" {
  set_time_limit(120s)
  tabs = [open_saved(Logbook { launches: four_deliveries[..2] }), open_game()]
  set_balloon(tabs[0], 2_400, 6, 5)
  tabs[0].click("Release for Great Kettle")
  wait(1s)
  expect tabs[0].is_visible("In the air…")
  tabs[each(0, 1)].click(button)
  for tab in tabs {
    expect_called_off(tab, 1, "3 balloons flown: 3 delivered.")
    expect text_of(tab, ".total-stars") == "★ 1" and text_of(tab, ".news").starts_with("Delivered!")
  }
}

test "a tab that slept through the end of a try can't release another balloon in it" {
  tab = open_saved(Logbook { launches: [short_hop] })
  ended = json.encode(Logbook { launches: [short_hop], is_called_off: true })
  store_text(tab, ended, is_heard: false)
  tab.click("Release for Pumice Green")
  expect_called_off(tab, 0, "1 balloon flown: 0 delivered, 1 lost.")
  expect stored_text(tab) == ended
}

test "a tab that slept through another's play catches up, and doesn't end the newer try" {
  tab = open_saved(Logbook { launches: [short_hop] })
  later = json.encode(Logbook { launches: four_deliveries, best_stars: 2 })
  store_text(tab, later, is_heard: false)
  tab.click(button)
  expect stored_text(tab) == later
  expect text_of(tab, ".total-stars, .supply") == "★ 2 | 4 left"
}

test "a try can be ended when the browser can't save, and the player is told that it wasn't saved" {
  tab = open_saved(Logbook { launches: four_deliveries })
  tab.set_storage_full(true)
  tab.click(button)
  expect_called_off(tab, 1, "4 balloons flown: 4 delivered.")
  expect tab.is_visible("This game isn't being saved.")

  tab.set_storage_full(false)
  leave_report(tab, "Start Day 2")
  tab.reload()
  expect_new_try(tab, 39)
  expect text_of(tab, ".total-stars") == "★ 1"
}
