// Helpers for the page tests, which mostly play Day 1. Its winds, from the ground up and in tenths
// of a meter a second east and north, are:
//
//     (-11, -14) (-48, 52) (-69, 16) (3, -91) (76, -17) (52, -71) (36, 64) (81, 32) (0, 111) (-78, -28)
import json
import test_tabs { BrowserTab, css, open_tab, role, wait }
import ../rules/balloon { Settings }
import ../rules/flight { Launch }
import ../rules/logbook { Logbook }
import ../rules/villages { Village }
import ./saves { store_save, store_text }

pub fn open_game() -> BrowserTab {
  tab = open_tab("/")
  tab.set_frame_rate(2)
  tab
}

pub fn open_saved_text(text: Str) -> BrowserTab {
  tab = open_game()
  store_text(tab, text)
  tab.reload()
  tab
}

pub fn open_saved(book: Logbook) -> BrowserTab { open_saved_text(json.encode(book)) }

// A day with no flights yet, whose flights will be fast. Its first ring has melted.
pub fn open_day(day_number: Int) -> BrowserTab {
  tab = open_saved(Logbook { day_number })
  tab.click("Fast flights")
  wait(6s)
  tab
}

pub fn launch(address: Village, meters: Int, lift: Int, parachute: Int) -> Launch {
  Launch { address, settings: Settings { release: meters / 300, lift, parachute } }
}

pub const four_deliveries: List<Launch> = [
  launch(:pumice_green, 1_500, 5, 6),
  launch(:gull_quay, 2_100, 3, 9),
  launch(:great_kettle, 2_400, 6, 5),
  launch(:windlass, 2_700, 3, 5),
]

pub const five_deliveries: List<Launch> = four_deliveries + [launch(:saltmarsh, 900, 5, 6)]
pub const short_hop = launch(:saltmarsh, 600, 9, 1)

// On Day 13, one is late and one is lost, which leaves 2 kg of gas. With five hints and a better
// try before it, this try has a long report.
pub const two_bad_flights = Logbook {
  day_number: 13,
  launches: [launch(:pumice_green, 1_200, 5, 8), launch(:pumice_green, 3_000, 8, 1)],
  best_stars: 1,
  has_marks_and_tank: true,
}

pub const called_off = Logbook { ..two_bad_flights, is_called_off: true }

pub const out_of_gas = Logbook {
  ..two_bad_flights,
  launches: two_bad_flights.launches + [launch(:gull_quay, 900, 2, 7)],
}

pub fn chart_column(tab: BrowserTab, selector: Str) -> List<Text> {
  tab.texts(css(".wind-chart li {selector}"))
}

pub fn set_balloon(tab: BrowserTab, meters: Int, lift: Int, parachute: Int) {
  tab.type("Let go at", "{meters / 300}")
  tab.type("Lift", "{lift}")
  tab.type("Parachute", "{parachute}")
}

pub fn wait_for_landing(tab: BrowserTab) {
  for _ in 0..60 {
    if not tab.is_visible("In the air…") { return }
    wait(1s)
  }

  panic("the parcel never came down")
}

pub fn send(tab: BrowserTab, village: Str, meters: Int, lift: Int, parachute: Int) {
  tab.click("Mail for {village}")
  set_balloon(tab, meters, lift, parachute)
  tab.click("Release for {village}")
  wait_for_landing(tab)
}

pub fn send_all(tab: BrowserTab, launches: [Launch]) {
  for it in launches {
    Settings { release, lift, parachute } = it.settings
    send(tab, it.address.title, release * 300, lift, parachute)
  }
}

pub fn make_two_bad_flights(tab: BrowserTab) {
  send_all(tab, two_bad_flights.launches)
  expect text_of(tab, ".gas") == "2 kg of gas"
}

// A report takes no press for its first half second.
pub fn let_report_settle() { wait(500ms) }

// As if another tab had saved it. If it has a report, that's ready for a press.
pub fn show_save(tab: BrowserTab, book: Logbook) {
  store_save(tab, book)
  let_report_settle()
}

pub fn leave_report(tab: BrowserTab, button: Str) {
  let_report_settle()
  tab.click(button)
}

// Holds a key down for long enough that a fast flight lands, and another could.
pub fn hold(tab: BrowserTab, key: Str) {
  tab.key_down(key)
  for _ in 0..10 {
    wait(500ms)
    tab.key_repeat(key)
  }

  tab.key_up(key)
}

// Both taps are at one place in the window, though the first may scroll the page.
pub fn tap_twice(tab: BrowserTab, x: F64, y: F64, gap: Duration = 250ms) {
  for _ in 0..2 {
    page = tab.bounding_box(css("main"))
    tab.finger_down(css("main"), x - page.x, y - page.y)
    tab.finger_up()
    wait(gap)
  }
}

pub fn text_of(tab: BrowserTab, selector: Str) -> Text { tab.texts(css(selector)).join(" | ") }

pub fn expect_called_off(tab: BrowserTab, stars: Int, summary: Str) {
  expect tab.is_visible(role(:img, "{stars} of 3 stars")) and text_of(tab, ".summary") == summary
  expect tab.is_visible("You called it a day.") and not tab.is_visible("The gas ran out.")
  expect not tab.is_visible("Call it a day") and tab.count(css(".launch-pad, dialog")) == 0
}

pub fn expect_new_try(tab: BrowserTab, gas: Int) {
  expect text_of(tab, ".gas, .supply") == "{gas} kg of gas | 8 left"
    and not tab.is_visible("Call it a day")
}
