// Ending a try early, as the player sees it.
import json
import test_tabs { BrowserTab, css, role, wait }
import ./rules/logbook { Logbook }
import ./test_helpers/layout { expect_controls_in_sight, expect_in_sight, scroll_to_top }
import ./test_helpers/playing {
  four_deliveries, hold, leave_report, make_two_bad_flights, open_day, open_game, open_saved,
  open_saved_text, send, set_balloon, short_hop, tap_twice, text_of, two_bad_flights,
}
import ./test_helpers/saves { store_save, store_text, stored_text }

with test_tabs

const button = "Call it a day"

fn expect_report(tab: BrowserTab, stars: Int, summary: Str) {
  expect tab.is_visible(role(:img, "{stars} of 3 stars")) and text_of(tab, ".summary") == summary
  expect tab.is_visible("You called it a day.") and not tab.is_visible("The gas ran out.")
  expect not tab.is_visible(button) and tab.count(css(".launch-pad, dialog")) == 0
}

fn expect_new_try(tab: BrowserTab, gas: Int) {
  expect text_of(tab, ".gas, .supply") == "{gas} kg of gas | 8 left" and not tab.is_visible(button)
}

test "the button comes with the first release, and ends the try with no question asked" {
  set_time_limit(120s)
  tab = open_game()
  expect not tab.is_visible(button)
  send(tab, "Pumice Green", 1_200, 5, 4)
  tab.click(button)
  expect_report(tab, 0, "1 balloon flown: 0 delivered, 1 lost.")
  expect tab.count(css(".day-report li")) == 5
}

test "an ended try earns its star and its hints, outlasts a reload and leads to the next day" {
  set_time_limit(180s)
  tab = open_day(1)
  send(tab, "Pumice Green", 1_500, 5, 6)
  send(tab, "Gull Quay", 2_100, 3, 9)
  send(tab, "Great Kettle", 2_400, 6, 5)
  tab.click(button)
  for _ in 0..2 {
    expect_report(tab, 1, "3 balloons flown: 3 delivered.")
    expect text_of(tab, ".day-report li")
      == "Saltmarsh 900 m · 5 kg · 6 m² | Windlass 2,700 m · 3 kg · 5 m²"
    expect text_of(tab, ".total-stars") == "★ 1"
    tab.reload()
  }

  leave_report(tab, "Start Day 2")
  expect_new_try(tab, 39)
  expect text_of(tab, ".total-stars") == "★ 1"
}

test "the next try starts with a full tank, and its report gives its own ending" {
  set_time_limit(180s)
  tab = open_day(13)
  make_two_bad_flights(tab)
  tab.click(button)
  expect_report(tab, 0, "2 balloons flown: 0 delivered, 1 spoiled, 1 lost.")

  leave_report(tab, "Try this day again")
  expect_new_try(tab, 15)
  tab.reload()
  expect_new_try(tab, 15)
  make_two_bad_flights(tab)
  send(tab, "Gull Quay", 900, 2, 7)
  expect tab.is_visible("The gas ran out.") and not tab.is_visible("You called it a day.")
  expect not tab.is_visible(button)
}

test "ending a poorer try leaves the day's best in the total" {
  set_time_limit(180s)
  tab = open_saved_text(`{"day_number":2,"earlier_stars":3,"best_stars":2}`)
  expect text_of(tab, ".total-stars") == "★ 5"
  tab.click("Fast flights")
  send(tab, "Pumice Green", 1_500, 1, 1)
  send(tab, "Saltmarsh", 1_200, 2, 1)
  send(tab, "Lantern Head", 900, 1, 5)
  tab.click(button)
  expect_report(tab, 1, "3 balloons flown: 3 delivered.")
  expect text_of(tab, ".total-stars, .best") == "★ 5 | Your best today: ★ 2"
  leave_report(tab, "Start Day 3")
  expect text_of(tab, ".mailbag h2, .total-stars") == "Day 3 | ★ 5"
}

test "an older save's try, which has no tank, can be ended for two tabs at once" {
  set_time_limit(120s)
  first = open_saved_text(
    `{"day_number":2,"launches":[{"address":"gull_quay","settings":{"lift":5,"release":8,"parachute":5}}],"earlier_stars":3,"best_stars":0}`
  )
  second = open_game()
  expect text_of(first, ".gas, .supply") == "7 left" and first.is_visible(button)
  second.click(button)
  for tab in [first, second] {
    expect_report(tab, 0, "1 balloon flown: 1 delivered.")
    expect text_of(tab, ".total-stars") == "★ 3"
  }
}

test "a balloon that's up lands at once and counts, whichever tab ends the try" {
  set_time_limit(120s)
  tabs = [open_saved(Logbook { launches: four_deliveries[..2] }), open_game()]
  set_balloon(tabs[0], 2_400, 6, 5)
  tabs[0].click("Release for Great Kettle")
  wait(1s)
  expect tabs[0].is_visible("In the air…")
  tabs[each(0, 1)].click(button)
  for tab in tabs {
    expect_report(tab, 1, "3 balloons flown: 3 delivered.")
    expect text_of(tab, ".total-stars") == "★ 1" and text_of(tab, ".news").starts_with("Delivered!")
  }
}

test "a tab that slept through the end of a try can't release another balloon in it" {
  tab = open_saved(Logbook { launches: [short_hop] })
  ended = json.encode(Logbook { launches: [short_hop], is_called_off: true })
  store_text(tab, ended, is_heard: false)
  tab.click("Release for Pumice Green")
  expect_report(tab, 0, "1 balloon flown: 0 delivered, 1 lost.")
  expect stored_text(tab) == ended
}

test "a tab that slept through another's play catches up, and doesn't end the newer try" {
  tab = open_saved(Logbook { launches: [short_hop] })
  later = json.encode(Logbook { launches: four_deliveries, best_stars: 2 })
  store_text(tab, later, is_heard: false)
  tab.click(button)
  expect stored_text(tab) == later
  expect text_of(tab, ".total-stars, .supply") == "★ 2 | 4 left"
}

test "a try can be ended when the browser can't save, and the player is told that it wasn't saved" {
  tab = open_saved(Logbook { launches: four_deliveries })
  tab.set_storage_full(true)
  tab.click(button)
  expect_report(tab, 1, "4 balloons flown: 4 delivered.")
  expect tab.is_visible("This game isn't being saved.")

  tab.set_storage_full(false)
  leave_report(tab, "Start Day 2")
  tab.reload()
  expect_new_try(tab, 39)
  expect text_of(tab, ".total-stars") == "★ 1"
}

const windows = [(1_366, 768), (390, 800), (844, 390)]

test "the controls, then the whole report and then the next try's controls need no scrolling" {
  set_time_limit(180s)
  (width, height) = each(windows)
  tab = open_day(13)
  tab.resize(width, height)
  make_two_bad_flights(tab)
  expect_controls_in_sight(tab, width, height)
  expect_in_sight(tab, width, height, [css(".mailbag h2"), css(".quiet-buttons button")])
  expect tab.bounding_box(button).y == tab.bounding_box("How to play").y
  tab.click(button)
  expect_in_sight(tab, width, height, [css(".day-report > *")])
  leave_report(tab, "Try this day again")
  expect_controls_in_sight(tab, width, height)
  expect_in_sight(tab, width, height, [css(".gas")])
}

type Repeat = double_click | double_tap | held_enter

test "a double click, a double tap or a held Enter ends the try, and does no more" {
  set_time_limit(180s)
  (width, height) = each(windows)
  press = each(Repeat.all)
  tab = open_game()
  tab.resize(width, height)

  // The fewer the hints, the shorter the report, so other controls take the button's place.
  for book in [
    two_bad_flights,
    Logbook { launches: four_deliveries[..2] },
    Logbook { launches: four_deliveries },
  ] {
    store_save(tab, book)
    scroll_to_top(tab)
    wait(1s)
    box = tab.bounding_box(button)
    match press {
      :double_click => tab.double_click(button)
      :double_tap => tap_twice(tab, box.x + box.width / 2.0, box.y + box.height / 2.0)
      :held_enter => {
        tab.focus(button)
        hold(tab, "enter")
      }
    }

    expect stored_text(tab) == json.encode(Logbook { ..book, is_called_off: true })
    expect text_of(tab, ".mailbag h2") == "Day {book.day_number}" and tab.count(css("dialog")) == 0
    expect_in_sight(tab, width, height, [css(".day-report > *")])
    expect tab.is_focused("Start Day {book.day_number + 1}")
  }
}
