import test_tabs { BrowserTab, css, wait }
import ../rules/logbook { Logbook }
import ../test_helpers/playing {
  five_deliveries, leave_report, let_report_settle, open_game, open_saved, short_hop, tap_twice,
  text_of,
}
import ../test_helpers/saves { store_save }

with test_tabs

test "a double click on Try this day again leaves the settings as a day starts with them" {
  tab = open_saved(Logbook { launches: five_deliveries })
  let_report_settle()
  tab.double_click("Try this day again")
  expect text_of(tab, ".reading b") == "1,200 m | 5 kg | 4 m²"
  expect text_of(tab, ".supply") == "8 left" and text_of(tab, ".total-stars") == "★ 3"
}

// `x` and `y` are from the button's top left corner.
fn press_twice(tab: BrowserTab, button: Str, x: F64, y: F64, is_touch: Bool) {
  tab.point_at(button, x, y)
  if not is_touch { return tab.double_click(button) }
  box = tab.bounding_box(button)
  tap_twice(tab, box.x + x, box.y + y, gap: 0ms)
}

test "a double click or tap anywhere on the report's buttons starts the day, and does no more" {
  set_time_limit(300s)
  (width, height, is_touch) = each((390, 800, true), (390, 800, false), (1_280, 800, false))
  tab = open_game()
  tab.resize(width, height)

  // The hints make the report longer, so other controls take the buttons' places.
  for launches in [five_deliveries, List.filled(8, short_hop)] {
    for (button, title) in [("Try this day again", "Day 1"), ("Start Day 2", "Day 2")] {
      for (across, down) in [(0.1, 0.5), (0.7, 0.1), (0.9, 0.9)] {
        store_save(tab, Logbook { launches })
        wait(1s)
        box = tab.bounding_box(button)
        press_twice(tab, button, box.width * across, box.height * down, is_touch)
        expect text_of(tab, ".mailbag h2") == title and text_of(tab, ".supply") == "8 left"
        expect text_of(tab, ".reading b") == "1,200 m | 5 kg | 4 m²"
        expect ["Let go at", "Lift", "Parachute"].map(it => tab.value(it)) == ["4", "5", "4"]
        expect tab.is_checked("Pencil in the route") and tab.count(css("dialog")) == 0
        expect tab.is_enabled("Release for Pumice Green")
      }
    }
  }
}

test "a slider takes the next press after the report's, and both halves of its own double click" {
  tab = open_saved(Logbook { launches: five_deliveries })
  leave_report(tab, "Try this day again")
  tab.point_at("Lift", 2.0, 10.0)
  tab.pointer_down()
  tab.pointer_up()
  expect tab.value("Lift") == "1"

  // A second press in the same place can still begin a drag.
  tab.pointer_down()
  tab.point_at("Lift", tab.bounding_box("Lift").width - 2.0, 10.0)
  tab.pointer_up()
  expect tab.value("Lift") == "9"
}
