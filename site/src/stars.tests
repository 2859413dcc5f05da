// How the tries of a day add to the total of stars.
import json
import test_tabs { BrowserTab, css, role }
import ./rules/flight { Launch }
import ./rules/logbook { Logbook }
import ./test_helpers/playing {
  expect_called_off, five_deliveries, four_deliveries, leave_report, open_saved, open_saved_text,
  send, send_all, short_hop, text_of, wait_for_landing,
}
import ./test_helpers/saves { store_save, stored_text }

with test_tabs

test "three stars outlast another try, a reload and a try that earns none" {
  set_time_limit(300s)
  tab = open_saved(Logbook { launches: five_deliveries })
  tab.click("Fast flights")
  leave_report(tab, "Try this day again")
  expect text_of(tab, ".supply") == "8 left" and text_of(tab, ".total-stars") == "★ 3"
  tab.reload()
  expect text_of(tab, ".supply") == "8 left" and text_of(tab, ".total-stars") == "★ 3"
  for _ in 0..8 {
    tab.click("Release for Pumice Green")
    wait_for_landing(tab)
  }

  expect tab.is_visible(role(:img, "0 of 3 stars")) and tab.count(css(".earned")) == 0
  expect tab.is_visible("Your best today: ★ 3")
  leave_report(tab, "Start Day 2")
  expect text_of(tab, ".mailbag h2") == "Day 2" and text_of(tab, ".total-stars") == "★ 3"
}

test "a day that earns three stars twice counts once" {
  set_time_limit(300s)
  tab = open_saved(Logbook { launches: List.filled(8, short_hop) })
  tab.click("Fast flights")
  for _ in 0..2 {
    leave_report(tab, "Try this day again")
    send_all(tab, five_deliveries)
    expect text_of(tab, ".total-stars") == "★ 3"
    expect not tab.has_text(css(".day-report"), "Your best")
  }

  leave_report(tab, "Start Day 2")
  expect text_of(tab, ".total-stars") == "★ 3"
}

test "ending a poorer try leaves the day's best in the total" {
  set_time_limit(180s)
  tab = open_saved_text(`{"day_number":2,"earlier_stars":3,"best_stars":2}`)
  expect text_of(tab, ".total-stars") == "★ 5"
  tab.click("Fast flights")
  send(tab, "Pumice Green", 1_500, 1, 1)
  send(tab, "Saltmarsh", 1_200, 2, 1)
  send(tab, "Lantern Head", 900, 1, 5)
  tab.click("Call it a day")
  expect_called_off(tab, 1, "3 balloons flown: 3 delivered.")
  expect text_of(tab, ".total-stars, .best") == "★ 5 | Your best today: ★ 2"
  leave_report(tab, "Start Day 3")
  expect text_of(tab, ".mailbag h2, .total-stars") == "Day 3 | ★ 5"
}

// Whole tries of Day 1, by the stars that they earn.
const tries_by_stars: List<List<Launch>> = [
  List.filled(8, short_hop),
  four_deliveries + List.filled(4, short_hop),
  List.filled(2, short_hop) + five_deliveries,
  five_deliveries,
]

// Adds flights to whatever the page has saved, which is far quicker than flying them.
fn fly_elsewhere(tab: BrowserTab, launches: List<Launch>) {
  book = json.decode<Logbook>(stored_text(tab) else panic("the game has been saved"))
  store_save(tab, Logbook { ..book, launches })
}

test "whatever its tries earn, a day adds the best of them to the total, and no press lowers it" {
  set_time_limit(300s)
  tries = [each(0..=3), each(0..=3), 1]
  tab = open_saved(Logbook { earlier_stars: 10 })
  var best = 0
  for i, stars in tries {
    if i > 0 { leave_report(tab, "Try this day again") }
    expect text_of(tab, ".total-stars") == "★ {10 + best}"
    fly_elsewhere(tab, tries_by_stars[stars])
    expect tab.is_visible(role(:img, "{stars} of 3 stars"))
    expect text_of(tab, ".best") == (if best > stars { "Your best today: ★ {best}" } else { "" })
    best = max(best, stars)
    expect text_of(tab, ".total-stars") == "★ {10 + best}"
  }

  // The next day starts with no best of its own.
  leave_report(tab, "Start Day 2")
  expect text_of(tab, ".total-stars") == "★ {10 + best}"
  fly_elsewhere(tab, List.filled(8, short_hop))
  expect tab.is_visible(role(:img, "0 of 3 stars")) and text_of(tab, ".best") == ""
  expect text_of(tab, ".total-stars") == "★ {10 + best}"
}
