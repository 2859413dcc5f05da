// Two tabs that share a game, and a tab that has slept through what another did.
import json
import test_tabs { wait }
import ./rules/flight { Launch }
import ./rules/logbook { Logbook }
import ./test_helpers/playing {
  expect_called_off, four_deliveries, launch, let_report_settle, open_game, open_saved,
  open_saved_text, set_balloon, short_hop, text_of,
}
import ./test_helpers/saves { store_save, store_text, stored_text }

with test_tabs

test "two tabs share one day, even when both have balloons in the air" {
  set_time_limit(120s)
  (first, second) = (open_game(), open_game())
  set_balloon(first, 1_500, 5, 6)
  first.click("Release for Pumice Green")
  second.click("Release for Gull Quay")
  wait(8s)
  for tab in [first, second] {
    expect text_of(tab, ".ledger .fate") == "Delivered | Lost in the wilds"
    expect text_of(tab, ".supply") == "6 left"
  }
}

test "another tab's release takes this one back to the first village, and leaves its settings" {
  (first, second) = (open_game(), open_game())
  first.click("Mail for Windlass")
  set_balloon(first, 2_400, 3, 7)
  second.click("Release for Pumice Green")
  expect text_of(first, ".supply, .release") == "7 left | Release for Pumice Green"
  expect text_of(first, ".reading b") == "2,400 m | 3 kg | 7 m²"
}

test "two tabs share one tank, even when both have balloons in the air" {
  set_time_limit(120s)
  first = open_saved(Logbook { day_number: 13 })
  second = open_game()
  for tab in [first, second] { set_balloon(tab, 600, 7, 1) }
  for tab in [first, second] { tab.click("Release for Pumice Green") }
  wait(4s)
  for tab in [first, second] {
    expect text_of(tab, ".gas") == "1 kg of gas" and tab.is_disabled("Not enough gas")
  }
}

test "an older save's try, which has no tank, can be ended for two tabs at once" {
  set_time_limit(120s)
  first = open_saved_text(
    `{"day_number":2,"launches":[{"address":"gull_quay","settings":{"lift":5,"release":8,"parachute":5}}],"earlier_stars":3,"best_stars":0}`
  )
  second = open_game()
  expect text_of(first, ".gas, .supply") == "7 left" and first.is_visible("Call it a day")
  second.click("Call it a day")
  for tab in [first, second] {
    expect_called_off(tab, 0, "1 balloon flown: 1 delivered.")
    expect text_of(tab, ".total-stars") == "★ 3"
  }
}

test "a tab that slept through another's play catches up, and doesn't save over it" {
  (launches, button) = each(
    (List<Launch>(), "Release for Pumice Green"),
    (List.filled(8, short_hop), "Start Day 2"),
    (List.filled(8, short_hop), "Try this day again"),
  )

  tab = open_saved(Logbook { launches })
  later = json.encode(Logbook { day_number: 5, earlier_stars: 9 })
  store_text(tab, later, is_heard: false)
  let_report_settle()
  tab.click(button)
  expect stored_text(tab) == later
  expect text_of(tab, ".mailbag h2") == "Day 5" and text_of(tab, ".total-stars") == "★ 9"
  expect text_of(tab, ".supply") == "8 left"
}

test "a tab that slept through another's release can't spend the same gas" {
  tab = open_saved(Logbook { day_number: 13 })
  spent = Logbook {
    day_number: 13,
    launches: [launch(:gull_quay, 600, 9, 1)],
    has_marks_and_tank: true,
  }

  tab.type("Lift", "7")
  store_save(tab, spent, is_heard: false)
  tab.click("Release for Pumice Green")
  expect text_of(tab, ".gas") == "6 kg of gas" and tab.is_disabled("Not enough gas")
}

test "a tab that slept through the end of a try can't release another balloon in it" {
  tab = open_saved(Logbook { launches: [short_hop] })
  ended = json.encode(Logbook { launches: [short_hop], is_called_off: true })
  store_text(tab, ended, is_heard: false)
  tab.click("Release for Pumice Green")
  expect_called_off(tab, 0, "1 balloon flown: 0 delivered, 1 lost.")
  expect stored_text(tab) == ended
}

test "a tab that slept through another's play catches up, and doesn't end the newer try" {
  tab = open_saved(Logbook { launches: [short_hop] })
  later = json.encode(Logbook { launches: four_deliveries, best_stars: 2 })
  store_text(tab, later, is_heard: false)
  tab.click("Call it a day")
  expect stored_text(tab) == later
  expect text_of(tab, ".total-stars, .supply") == "★ 2 | 4 left"
}
