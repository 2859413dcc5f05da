import test_tabs
import ../playing { five_deliveries, open_saved, text_of }
import ../rules/logbook { Logbook }

with test_tabs

test "a double click on Try this day again leaves the settings as a day starts with them" {
  tab = open_saved(Logbook { launches: five_deliveries })
  tab.double_click("Try this day again")
  expect text_of(tab, ".reading b") == "1,200 m | 5 kg | 4 m²"
  expect text_of(tab, ".supply") == "8 left" and text_of(tab, ".total-stars") == "★ 3"
}
