// What the report says, and that all of it can be seen.
import test_tabs { css, role }
import ../rules/flight { Launch }
import ../rules/logbook { Logbook }
import ../test_helpers/layout { expect_controls_in_sight, expect_in_sight }
import ../test_helpers/playing {
  chart_column, expect_called_off, expect_new_try, five_deliveries, four_deliveries, launch,
  leave_report, make_two_bad_flights, open_day, open_game, open_saved, send, send_all, short_hop,
  text_of,
}

with test_tabs

const miss = launch(:pumice_green, 600, 9, 1)

test "the report's heading goes by its stars, and it gives hints, advice or neither" {
  set_time_limit(180s)
  hints = "The old postmistress would have tried:"
  tries: List<(List<Launch>, Bool, Str, Str)> = [
    ([miss], true, "The wind won today", hints),
    (five_deliveries[..3], true, "Most of it got there", hints),
    (
      [miss, miss] + five_deliveries,
      false,
      "It all got there",
      "Miss no more than once for a third star.",
    ),
    ([miss] + five_deliveries, false, "First-class post!", ""),
  ]

  (launches, calls_it_a_day, heading, advice) = each(tries)
  tab = open_game()
  tab.click("Fast flights")
  send_all(tab, launches)
  if calls_it_a_day { tab.click("Call it a day") }
  expect text_of(tab, ".day-report h2") == heading and text_of(tab, ".day-report .hint") == advice
}

test "the last delivery ends the day, and the next has new wind, new mail and a fresh chart" {
  set_time_limit(120s)
  tab = open_saved(Logbook { launches: four_deliveries + [short_hop], earlier_stars: 4 })
  expect text_of(tab, ".total-stars") == "★ 4"
  tab.click("Fast flights")
  send(tab, "Saltmarsh", 900, 5, 6)
  expect tab.is_visible(role(:img, "3 of 3 stars")) and text_of(tab, ".total-stars") == "★ 7"
  expect text_of(tab, ".summary") == "6 balloons flown: 5 delivered, 1 lost."

  expect tab.count(css(".earned")) == 3

  first_mail = text_of(tab, ".mailbag strong")
  leave_report(tab, "Start Day 2")
  expect text_of(tab, ".mailbag strong") != first_mail
  tab.reload()
  expect text_of(tab, ".mailbag h2") == "Day 2" and text_of(tab, ".total-stars") == "★ 7"
  expect text_of(tab, ".supply") == "8 left" and text_of(tab, ".ledger .fate") == ""
  expect chart_column(tab, "small") == ["rings", "rings", "rings"]
  expect tab.is_visible("Mild air. The rings melt at 2,400\u{a0}m.")
}

test "a day that runs out of balloons gives a hint that works, and can be tried again" {
  set_time_limit(120s)
  astray = launch(:saltmarsh, 1_500, 5, 6)
  tab = open_saved(Logbook {
    launches: four_deliveries + [astray, short_hop, short_hop, short_hop],
  })

  expect tab.is_visible(role(:img, "1 of 3 stars")) and text_of(tab, ".total-stars") == "★ 1"
  expect text_of(tab, ".summary") == "8 balloons flown: 4 delivered, 1 astray, 3 lost."
  expect text_of(tab, ".day-report li") == "Saltmarsh 900 m · 5 kg · 6 m²"
  expect tab.is_disabled("Mail for Saltmarsh") and tab.count(css(".earned")) == 1

  leave_report(tab, "Try this day again")
  expect text_of(tab, ".mailbag h2") == "Day 1" and text_of(tab, ".total-stars") == "★ 1"
  tab.click("Fast flights")
  send(tab, "Saltmarsh", 900, 5, 6)
  expect text_of(tab, ".tally") == "1 of 5 delivered"
}

test "an ended try earns its star and its hints, outlasts a reload and leads to the next day" {
  set_time_limit(180s)
  tab = open_day(1)
  send(tab, "Pumice Green", 1_500, 5, 6)
  send(tab, "Gull Quay", 2_100, 3, 9)
  send(tab, "Great Kettle", 2_400, 6, 5)
  tab.click("Call it a day")
  for _ in 0..2 {
    expect_called_off(tab, 1, "3 balloons flown: 3 delivered.")
    expect text_of(tab, ".day-report li")
      == "Saltmarsh 900 m · 5 kg · 6 m² | Windlass 2,700 m · 3 kg · 5 m²"
    expect text_of(tab, ".total-stars") == "★ 1"
    tab.reload()
  }

  leave_report(tab, "Start Day 2")
  expect_new_try(tab, 39)
  expect text_of(tab, ".total-stars") == "★ 1"
}

test "the next try starts with a full tank, and its report gives its own ending" {
  set_time_limit(180s)
  tab = open_day(13)
  make_two_bad_flights(tab)
  tab.click("Call it a day")
  expect_called_off(tab, 0, "2 balloons flown: 0 delivered, 1 spoiled, 1 lost.")

  leave_report(tab, "Try this day again")
  expect_new_try(tab, 15)
  tab.reload()
  expect_new_try(tab, 15)
  make_two_bad_flights(tab)
  send(tab, "Gull Quay", 900, 2, 7)
  expect tab.is_visible("The gas ran out.") and not tab.is_visible("You called it a day.")
  expect not tab.is_visible("Call it a day")
}

test "the controls, then the whole report and then the next try's controls need no scrolling" {
  set_time_limit(180s)
  (width, height) = each((1_366, 768), (390, 800), (844, 390))
  tab = open_day(13)
  tab.resize(width, height)
  make_two_bad_flights(tab)
  expect_controls_in_sight(tab, width, height)
  expect_in_sight(tab, width, height, [css(".mailbag h2"), css(".quiet-buttons button")])
  expect tab.bounding_box("Call it a day").y == tab.bounding_box("How to play").y
  tab.click("Call it a day")
  expect_in_sight(tab, width, height, [css(".day-report > *")])
  leave_report(tab, "Try this day again")
  expect_controls_in_sight(tab, width, height)
  expect_in_sight(tab, width, height, [css(".gas")])
}
