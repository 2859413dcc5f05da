// Where the page is scrolled to as a try starts, and as it goes on.
import test_tabs { BrowserTab, css }
import ./rules/logbook { Logbook }
import ./test_helpers/layout { expect_new_mail_in_sight }
import ./test_helpers/playing {
  called_off, launch, let_report_settle, make_two_bad_flights, open_game, open_saved, out_of_gas,
  send, show_save, text_of, two_bad_flights,
}

with test_tabs

test "after two flights on Day 13 and either ending, Day 14 starts with its mail in sight" {
  set_time_limit(180s)
  (width, height, is_called_off) =
    each((390, 800, true), (844, 390, true), (390, 664, false), (1_280, 585, false))
  tab = open_saved(Logbook { day_number: 13, best_stars: 1 })
  tab.resize(width, height)
  tab.click("Fast flights")
  make_two_bad_flights(tab)
  if is_called_off { tab.tap("Call it a day") } else { send(tab, "Gull Quay", 900, 2, 7) }
  let_report_settle()
  tab.tap("Start Day 14")
  expect_new_mail_in_sight(tab, width, height, "Day 14")
}

// In a wide window the panel scrolls, and otherwise the page does.
fn scroll_to_end(tab: BrowserTab) { tab.scroll_by(css(".quiet-buttons"), 2_000.0, 2_000.0) }

test "in any window, however far it's scrolled, a try that starts here or elsewhere shows its mail" {
  set_time_limit(300s)
  (width, height) = each(
    (280, 653),
    (320, 480),
    (390, 800),
    (568, 320),
    (844, 390),
    (700, 500),
    (768, 1_024),
    (1_280, 300),
    (1_280, 585),
  )
  tab = open_game()
  tab.resize(width, height)
  for (book, button, title) in [
    (called_off, "Start Day 14", "Day 14"),
    (out_of_gas, "Try this day again", "Day 13"),
  ] {
    show_save(tab, book)
    tab.focus(button)
    scroll_to_end(tab)
    tab.press("enter")
    expect_new_mail_in_sight(tab, width, height, title)
  }

  // Another tab may have ended the try too, with no report here in between.
  for (book, day_number) in [(called_off, 14), (two_bad_flights, 13), (Logbook {}, 15)] {
    show_save(tab, book)
    scroll_to_end(tab)
    show_save(tab, Logbook { day_number })
    expect_new_mail_in_sight(tab, width, height, "Day {day_number}")
  }
}

test "a move in the same try, here or elsewhere, leaves the page where it was scrolled to" {
  set_time_limit(120s)
  tab = open_saved(Logbook { day_number: 13 })
  tab.resize(390, 664)
  tab.focus(css(".release"))
  top = tab.bounding_box(css("main")).y
  expect top < 0.0
  tab.press("enter")
  show_save(tab, Logbook {
    ..two_bad_flights,
    launches: [launch(:pumice_green, 1_200, 5, 4), launch(:pumice_green, 600, 1, 1)],
  })

  expect text_of(tab, ".supply") == "6 left" and tab.bounding_box(css("main")).y == top
}
