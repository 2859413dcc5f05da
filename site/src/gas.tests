// The tank, as the player sees it.
import test_tabs { css, role }
import ./rules/logbook { Logbook }
import ./test_helpers/playing {
  launch, leave_report, open_day, open_game, open_saved, send, set_balloon, text_of,
  wait_for_landing,
}
import ./test_helpers/saves { store_save }

with test_tabs

test "the pad shows a full tank from Day 2, and no gas on Day 1" {
  tab = open_game()
  expect tab.count(css(".gas")) == 0
  for (day_number, gas) in [(2, 39), (3, 41), (12, 23), (13, 15), (50, 20)] {
    store_save(tab, Logbook { day_number })
    expect text_of(tab, ".gas") == "{gas} kg of gas"
  }
}

test "a lift that there's no gas for isn't released, and the day ends when the tank is empty" {
  set_time_limit(180s)
  tab = open_day(2)
  for _ in 0..4 { send(tab, "Pumice Green", 600, 9, 1) }
  expect text_of(tab, ".gas") == "3 kg of gas"

  tab.type("Lift", "4")
  expect tab.is_disabled("Not enough gas")
  box = tab.bounding_box("Not enough gas")
  tab.point_at("Not enough gas", box.width / 2.0, box.height / 2.0)
  tab.pointer_down()
  tab.pointer_up()
  tab.press_in("Not enough gas", "enter")
  expect text_of(tab, ".supply") == "4 left" and text_of(tab, ".gas") == "3 kg of gas"
  tab.click("Mail for Gull Quay")
  expect tab.attribute("Mail for Gull Quay", "aria-pressed") == "true"

  tab.type("Lift", "3")
  tab.click("Release for Gull Quay")
  expect text_of(tab, ".gas") == "0 kg of gas" and tab.is_visible("In the air…")
  expect tab.count(css(".day-report")) == 0
  wait_for_landing(tab)
  expect tab.is_visible("The gas ran out.") and tab.is_visible(role(:img, "0 of 3 stars"))
  expect tab.is_disabled("Mail for Gull Quay")
  expect tab.texts(css(".day-report li")) == [
    "Pumice Green 1,500 m · 1 kg · 1 m²",
    "Gull Quay 2,400 m · 3 kg · 6 m²",
    "Saltmarsh 1,200 m · 2 kg · 1 m²",
    "Lantern Head 900 m · 1 kg · 5 m²",
    "Windlass 3,000 m · 2 kg · 1 m²",
  ]

  leave_report(tab, "Try this day again")
  expect text_of(tab, ".gas") == "39 kg of gas"
  expect text_of(tab, ".mailbag .mark") == "Fragile: 6 m² or more | Urgent: 35 min"
}

test "a reload gives no gas back, and the last of it can make the last delivery" {
  set_time_limit(180s)
  tab = open_day(13)
  set_balloon(tab, 3_000, 8, 1)
  tab.click("Release for Pumice Green")
  tab.reload()
  expect text_of(tab, ".gas") == "7 kg of gas"
  send(tab, "Pumice Green", 1_200, 1, 4)
  send(tab, "Gull Quay", 900, 2, 7)
  send(tab, "Great Kettle", 600, 1, 8)
  send(tab, "Saltmarsh", 1_500, 1, 7)
  expect text_of(tab, ".gas") == "2 kg of gas"
  send(tab, "Lantern Head", 2_700, 2, 1)
  expect tab.is_visible(role(:img, "3 of 3 stars")) and not tab.is_visible("The gas ran out.")
}

test "a day that the gas cuts short keeps the star that it has earned" {
  launches = [
    launch(:pumice_green, 1_200, 1, 4),
    launch(:gull_quay, 900, 2, 7),
    launch(:great_kettle, 600, 1, 8),
    launch(:saltmarsh, 600, 9, 1),
    launch(:saltmarsh, 600, 2, 1),
  ]

  tab = open_saved(Logbook { day_number: 13, launches, has_marks_and_tank: true })
  expect tab.is_visible("The gas ran out.") and tab.is_visible(role(:img, "1 of 3 stars"))
  leave_report(tab, "Start Day 14")
  expect text_of(tab, ".total-stars") == "★ 1"
}
