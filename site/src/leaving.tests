// Which presses can take the player away from a report.
import test_tabs { BrowserTab, becomes_true, css, wait }
import ./playing { open_day, send, set_balloon, text_of }

with test_tabs

const next_day = "Start Day 14"
const same_day = "Try this day again"

fn wait_for_report(tab: BrowserTab) {
  expect becomes_true(60s, () => tab.count(css(".day-report")) == 1)
}

test "a second Enter on Call it a day leaves the report up, and a later one starts the next day" {
  set_time_limit(120s)
  tab = open_day(13)
  tab.resize(1_366, 768)
  send(tab, "Pumice Green", 1_200, 5, 8)
  tab.press_in("Call it a day", "enter")
  wait(each(150ms, 400ms))
  tab.press("enter")
  expect text_of(tab, ".mailbag h2, .summary")
    == "Day 13 | 1 balloon flown: 0 delivered, 1 spoiled."
  wait(1s)
  tab.press("enter")
  expect text_of(tab, ".mailbag h2, .gas") == "Day 14 | 16 kg of gas"
}

test "an Enter or a click that's meant for Release, as the last parcel lands, leaves the report up" {
  set_time_limit(120s)
  tab = open_day(13)
  send(tab, "Pumice Green", 1_200, 5, 8)
  send(tab, "Pumice Green", 3_000, 8, 1)
  tab.click("Mail for Gull Quay")
  set_balloon(tab, 900, 2, 7)
  tab.press_in("Release for Gull Quay", "enter")
  wait_for_report(tab)
  wait(150ms)
  match each<Str?>(none, next_day, same_day) {
    none => tab.press("enter")
    some(button) => tab.click(button)
  }

  expect text_of(tab, ".summary, .ran-out")
    == "3 balloons flown: 1 delivered, 1 spoiled, 1 lost. | The gas ran out."
}
