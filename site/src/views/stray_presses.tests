// Which presses count as the launch pad and the report change places: first those in a report's
// first half second, and then double presses.
import json
import test_tabs { BrowserTab, becomes_true, css, wait }
import ../rules/flight { Launch }
import ../rules/logbook { Logbook }
import ../test_helpers/layout { expect_in_sight, expect_new_mail_in_sight, scroll_to_top }
import ../test_helpers/playing {
  called_off, five_deliveries, four_deliveries, hold, launch, leave_report, let_report_settle,
  make_two_bad_flights, open_day, open_game, open_saved, out_of_gas, send, set_balloon, short_hop,
  show_save, tap_twice, text_of, two_bad_flights,
}
import ../test_helpers/saves { store_save, store_text, stored_text }

with test_tabs

const end_try = "Call it a day"
const next_day = "Start Day 14"
const same_day = "Try this day again"

fn wait_for_report(tab: BrowserTab) {
  expect becomes_true(60s, () => tab.count(css(".day-report")) == 1)
}

test "a second Enter on Call it a day leaves the report up, and a later one starts the next day" {
  set_time_limit(120s)
  tab = open_day(13)
  tab.resize(1_366, 768)
  send(tab, "Pumice Green", 1_200, 5, 8)
  tab.press_in(end_try, "enter")
  wait(each(150ms, 400ms))
  tab.press("enter")
  expect text_of(tab, ".mailbag h2, .summary")
    == "Day 13 | 1 balloon flown: 0 delivered, 1 spoiled."
  wait(1s)
  tab.press("enter")
  expect text_of(tab, ".mailbag h2, .gas") == "Day 14 | 16 kg of gas"
}

test "an Enter or a click that's meant for Release, as the last parcel lands, leaves the report up" {
  set_time_limit(120s)
  tab = open_day(13)
  make_two_bad_flights(tab)
  tab.click("Mail for Gull Quay")
  set_balloon(tab, 900, 2, 7)
  tab.press_in("Release for Gull Quay", "enter")
  wait_for_report(tab)
  wait(150ms)
  match each<Str?>(none, next_day, same_day) {
    none => tab.press("enter")
    some(button) => tab.click(button)
  }

  expect text_of(tab, ".summary, .ran-out")
    == "3 balloons flown: 1 delivered, 1 spoiled, 1 lost. | The gas ran out."
}

// Every way that a report can come.
type Ending =
  | called_off
  | out_of_gas
  | out_of_balloons
  | all_delivered
  | elsewhere
  | reload
  | catch_up

const cheap_miss = launch(:pumice_green, 600, 1, 1)
const dear_miss = launch(:pumice_green, 600, 9, 1)

const all_but_lantern_head: List<Launch> = [
  launch(:pumice_green, 1_200, 1, 4),
  launch(:gull_quay, 900, 2, 7),
  launch(:great_kettle, 600, 1, 8),
  launch(:saltmarsh, 1_500, 1, 7),
]

fn day_13(launches: List<Launch>, is_called_off: Bool = false) -> Text {
  json.encode(Logbook { day_number: 13, launches, is_called_off, has_marks_and_tank: true })
}

fn fly_last(tab: BrowserTab, earlier: List<Launch>, meters: Int, lift: Int, parachute: Int) {
  store_text(tab, day_13(earlier))
  set_balloon(tab, meters, lift, parachute)
  tab.press_in(css(".release"), "enter")
  wait_for_report(tab)
}

// Returns at the moment that the report appears.
fn end_day_13(tab: BrowserTab, ending: Ending) {
  ended = day_13([dear_miss], is_called_off: true)
  match ending {
    :called_off => {
      store_text(tab, day_13([dear_miss]))
      tab.press_in(end_try, "enter")
    }
    :out_of_gas => fly_last(tab, [dear_miss], 600, 6, 1)
    :out_of_balloons => fly_last(tab, List.filled(7, cheap_miss), 600, 8, 1)
    :all_delivered => fly_last(tab, all_but_lantern_head, 2_700, 2, 1)
    :elsewhere => store_text(tab, ended)
    :reload => {
      store_text(tab, ended)
      wait(1s)
      tab.reload()
    }

    // A tab that has slept catches up at its next press, which puts one report in another's place.
    :catch_up => {
      store_text(tab, day_13([cheap_miss], is_called_off: true))
      wait(1s)
      store_text(tab, ended, is_heard: false)
      tab.press("enter")
    }
  }
}

type Presser = enter | space | mouse | finger

fn press_down(tab: BrowserTab, presser: Presser, button: Str) {
  match presser {
    :enter | :space => {
      tab.focus(button)
      tab.key_down(presser.name)
    }
    :mouse => {
      tab.hover(button)
      tab.pointer_down()
    }
    :finger => tab.finger_down(button, 40.0, 15.0)
  }
}

fn let_go(tab: BrowserTab, presser: Presser) {
  match presser {
    :enter | :space => tab.key_up(presser.name)
    :mouse => tab.pointer_up()
    :finger => tab.finger_up()
  }
}

fn press(tab: BrowserTab, presser: Presser, button: Str) {
  press_down(tab, presser, button)
  let_go(tab, presser)
}

test "however a report comes, no press in its first half second leaves it, and the next one does" {
  set_time_limit(300s)
  (tab, ending) = (open_day(13), each(Ending.all))
  for i, presser in Presser.all {
    end_day_13(tab, ending)
    saved = stored_text(tab)
    for pause in [0ms, 450ms] {
      wait(pause)
      for button in [same_day, next_day] { press(tab, presser, button) }
      expect stored_text(tab) == saved
    }

    // This one begins in time to be ignored, and ends too late.
    is_key = presser is :enter | :space
    press_down(tab, presser, if is_key { next_day } else { same_day })
    wait(100ms)
    if is_key { tab.key_repeat(presser.name) }
    let_go(tab, presser)
    expect stored_text(tab) == saved and tab.is_focused(next_day)

    (button, title) = [(next_day, "Day 14"), (same_day, "Day 13")][(i + Int(ending)) % 2]
    press(tab, presser, button)
    expect text_of(tab, ".mailbag h2, .supply") == "{title} | 8 left"
    wait(1s)
  }
}

test "a key or a finger that was already down when the report came doesn't leave it" {
  set_time_limit(120s)
  (tab, presser) = (open_day(13), each(Presser.all))
  ended = day_13([dear_miss], is_called_off: true)
  store_text(tab, ended)
  (page, box) = (css("main"), tab.bounding_box(next_day))
  store_text(tab, day_13([dear_miss]))
  tab.focus(css("canvas"))
  match presser {
    :enter | :space => tab.key_down(presser.name)
    :mouse => {
      tab.point_at(page, box.x + 40.0, box.y + 15.0)
      tab.pointer_down()
    }
    :finger => tab.finger_down(page, box.x + 40.0, box.y + 15.0)
  }

  store_text(tab, ended)
  wait(600ms)
  if presser is :enter | :space { tab.key_repeat(presser.name) }
  let_go(tab, presser)
  expect stored_text(tab) == ended and tab.is_focused(next_day)
}

test "a click that comes with no press, as a screen reader's can, waits for the report too" {
  set_time_limit(120s)
  tab = open_game()
  send(tab, "Pumice Green", 600, 9, 1)
  tab.click(end_try)
  wait(150ms)
  tab.fire_event("Start Day 2", "click")
  expect text_of(tab, ".mailbag h2, .called-off") == "Day 1 | You called it a day."
  wait(1s)
  tab.fire_event("Start Day 2", "click")
  expect text_of(tab, ".mailbag h2, .supply") == "Day 2 | 8 left"
}

test "Enter that's held through the day's last flight doesn't skip the report" {
  tab = open_saved(Logbook { launches: List.filled(7, short_hop) })
  tab.click("Fast flights")
  tab.focus("Release for Pumice Green")
  hold(tab, "enter")
  expect tab.is_focused("Start Day 2")
}

type Repeat = double_click | double_tap | held_enter

test "a double click, a double tap or a held Enter on Call it a day ends the try, and does no more" {
  set_time_limit(180s)
  (width, height) = each((1_366, 768), (390, 800), (844, 390))
  repeat = each(Repeat.all)
  tab = open_game()
  tab.resize(width, height)

  // The fewer the hints, the shorter the report, so other controls take the button's place.
  for book in [
    two_bad_flights,
    Logbook { launches: four_deliveries[..2] },
    Logbook { launches: four_deliveries },
  ] {
    store_save(tab, book)
    scroll_to_top(tab)
    wait(1s)
    box = tab.bounding_box(end_try)
    match repeat {
      :double_click => tab.double_click(end_try)
      :double_tap => tap_twice(tab, box.x + box.width / 2.0, box.y + box.height / 2.0)
      :held_enter => {
        tab.focus(end_try)
        hold(tab, "enter")
      }
    }

    expect stored_text(tab) == json.encode(Logbook { ..book, is_called_off: true })
    expect text_of(tab, ".mailbag h2") == "Day {book.day_number}" and tab.count(css("dialog")) == 0
    expect_in_sight(tab, width, height, [css(".day-report > *")])
    expect tab.is_focused("Start Day {book.day_number + 1}")
  }
}

test "a double click on Try this day again leaves the settings as a day starts with them" {
  tab = open_saved(Logbook { launches: five_deliveries })
  let_report_settle()
  tab.double_click("Try this day again")
  expect text_of(tab, ".reading b") == "1,200 m | 5 kg | 4 m²"
  expect text_of(tab, ".supply") == "8 left" and text_of(tab, ".total-stars") == "★ 3"
}

// `x` and `y` are from the button's top left corner.
fn press_twice(tab: BrowserTab, button: Str, x: F64, y: F64, is_touch: Bool) {
  tab.point_at(button, x, y)
  if not is_touch { return tab.double_click(button) }
  box = tab.bounding_box(button)
  tap_twice(tab, box.x + x, box.y + y, gap: 0ms)
}

test "a double click or tap anywhere on the report's buttons starts the day, and does no more" {
  set_time_limit(300s)
  (width, height, is_touch) = each((390, 800, true), (390, 800, false), (1_280, 800, false))
  tab = open_game()
  tab.resize(width, height)

  // The hints make the report longer, so other controls take the buttons' places.
  for launches in [five_deliveries, List.filled(8, short_hop)] {
    for (button, title) in [("Try this day again", "Day 1"), ("Start Day 2", "Day 2")] {
      for (across, down) in [(0.1, 0.5), (0.7, 0.1), (0.9, 0.9)] {
        store_save(tab, Logbook { launches })
        wait(1s)
        box = tab.bounding_box(button)
        press_twice(tab, button, box.width * across, box.height * down, is_touch)
        expect text_of(tab, ".mailbag h2") == title and text_of(tab, ".supply") == "8 left"
        expect text_of(tab, ".reading b") == "1,200 m | 5 kg | 4 m²"
        expect ["Let go at", "Lift", "Parachute"].map(it => tab.value(it)) == ["4", "5", "4"]
        expect tab.is_checked("Pencil in the route") and tab.count(css("dialog")) == 0
        expect tab.is_enabled("Release for Pumice Green")
      }
    }
  }
}

test "a double click or tap acts as one, though its first half scrolls the page" {
  set_time_limit(300s)
  (width, height, book) = each(
    (390, 800, called_off),
    (844, 390, called_off),
    (390, 664, out_of_gas),
    (1_280, 585, out_of_gas),
  )
  tab = open_game()
  tab.resize(width, height)
  for (button, title) in [("Start Day 14", "Day 14"), ("Try this day again", "Day 13")] {
    for is_touch in [true, false] {
      show_save(tab, book)
      tab.hover(button)
      box = tab.bounding_box(button)
      if is_touch {
        tap_twice(tab, box.x + box.width * 0.9, box.y + box.height / 2.0)
      } else {
        tab.double_click(button)
      }

      expect_new_mail_in_sight(tab, width, height, title)
      expect text_of(tab, ".reading b") == "1,200 m | 5 kg | 4 m²"
      expect tab.is_checked("Pencil in the route") and tab.count(css("dialog")) == 0
      expect tab.is_enabled("Release for Pumice Green")
    }
  }
}

test "a slider takes the next press after the report's, and both halves of its own double click" {
  tab = open_saved(Logbook { launches: five_deliveries })
  leave_report(tab, "Try this day again")
  tab.point_at("Lift", 2.0, 10.0)
  tab.pointer_down()
  tab.pointer_up()
  expect tab.value("Lift") == "1"

  // A second press in the same place can still begin a drag.
  tab.pointer_down()
  tab.point_at("Lift", tab.bounding_box("Lift").width - 2.0, 10.0)
  tab.pointer_up()
  expect tab.value("Lift") == "9"
}
