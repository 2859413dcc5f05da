// What has to fit, and stay clear of what, on a phone.
import test_tabs { BoundingBox, BrowserTab, css, wait }
import ./picture/lettering { Lettering }
import ./rules/logbook { Logbook }
import ./rules/villages { Village }
import ./test_helpers/layout { expect_controls_in_sight, expect_in_sight, scroll_to_top }
import ./test_helpers/looking { Reader, Words, read_picture }
import ./test_helpers/playing { launch, open_game, open_saved, set_balloon, text_of }
import ./test_helpers/saves { store_save, store_text }

with test_tabs, Lettering = Reader {}

const phones = [(390, 800), (320, 568), (844, 390)]

fn box_round(words: Words, canvas: BoundingBox, width: F64, height: F64) -> BoundingBox {
  BoundingBox {
    x: canvas.x + words.x - width / 2.0,
    y: canvas.y + words.y - height / 2.0,
    width,
    height,
  }
}

// Every height has two zeros at its end, and no pin's number does.
fn heights() -> List<Words> { read_picture().filter(it => it.text.ends_with("00")) }

fn heights_under_buttons(tab: BrowserTab) -> List<Text> {
  (canvas, buttons) = (tab.bounding_box(css("canvas")), tab.bounding_boxes(css(".stage button")))
  heights()
    .filter(it => buttons.any(button => button.overlaps(box_round(it, canvas, 38.0, 14.0))))
    .map(it => it.text)
}

// No board is smaller than this, in any common font.
fn board(sign: Words, canvas: BoundingBox) -> BoundingBox {
  box_round(sign, canvas, 4.5 * F64(sign.text.char_count()) + 12.0, 17.0)
}

fn read_signs() -> List<Words> {
  signs = read_picture().filter(it => Village.all.any(village => it.text.ends_with(village.title)))
  expect signs.size == 8
  signs
}

fn heights_on_signs(tab: BrowserTab) -> List<Text> {
  (canvas, signs) = (tab.bounding_box(css("canvas")), read_signs())
  heights()
    .filter(
      it => signs.any(sign => board(sign, canvas).overlaps(box_round(it, canvas, 38.0, 14.0)))
    )
    .map(it => it.text)
}

fn overlapping_signs(tab: BrowserTab) -> List<Text> {
  (canvas, signs) = (tab.bounding_box(css("canvas")), read_signs())
  signs
    .filter(sign => signs.count(it => board(it, canvas).overlaps(board(sign, canvas))) > 1)
    .map(it => it.text)
}

// The first ring has melted by the time that this returns.
fn open_phone(width: Int, height: Int) -> BrowserTab {
  tab = open_game()
  tab.resize(width, height)
  wait(8s)
  tab
}

test "on a phone, Day 1's top height is written, and isn't under a button" {
  (width, height) = each(phones)
  tab = open_phone(width, height)
  expect heights().any(it => it.text == "2,700")
  expect heights_under_buttons(tab) == []
}

test "on a phone, the Kettles' signs stand apart on Day 1" {
  (width, height) = each(phones)
  expect overlapping_signs(open_phone(width, height)) == []
}

test "on Day 13, no height runs into a sign, however the island is turned" {
  set_time_limit(180s)
  (width, height) = each((1_366, 768), (390, 800))
  tab = open_saved(Logbook { day_number: 13 })
  tab.resize(width, height)
  set_balloon(tab, 1_200, 5, 8)
  wait(6s)
  expect heights_on_signs(tab) == []
  expect heights().map(it => it.text) == ["600", "900", "1,200", "1,500", "1,800", "2,100"]
  for _ in 0..8 {
    for _ in 0..3 { tab.press_in("Face north", "right") }
    wait(500ms)
    expect heights_on_signs(tab) == [] and not heights().is_empty()
  }

  tab.click("Map")
  wait(1s)
  expect heights_on_signs(tab) == [] and not heights().is_empty()
}

test "on a phone, the island and the release button fit on one screen" {
  tab = open_game()
  tab.resize(390, 800)
  button = tab.bounding_box("Release for Pumice Green")
  expect button.y + button.height <= 800.0 and not button.overlaps(tab.bounding_box(css("canvas")))
  expect not tab.overflows_horizontally(css("html"))
}

test "on a phone that's held sideways, the sliders and Release need no scrolling" {
  expect_controls_in_sight(open_phone(844, 390), 844, 390)
}

// Each day has its own rings and its own mail, which makes a sign wider. The slow balloons go out
// to sea, and the camera pulls back for them, which draws the signs together.
fn look_at_many_days(tab: BrowserTab, look: fn()) {
  for day_number in [1, 2, 3, 6, 11, 16] {
    store_save(tab, Logbook { day_number })
    wait(6s)
    for (meters, lift, parachute) in [(1_200, 5, 4), (900, 1, 9), (3_000, 1, 9)] {
      set_balloon(tab, meters, lift, parachute)
      wait(1s)
      look()
    }
  }
}

test "on any day, no height is under a button" {
  set_time_limit(300s)
  (width, height) = each(phones)
  tab = open_phone(width, height)
  look_at_many_days(tab, () => {
    expect heights_under_buttons(tab) == [] and not heights().is_empty()
  })

  // Nor is one as the island turns.
  store_text(tab, none)
  set_balloon(tab, 1_200, 5, 4)
  wait(8s)
  for _ in 0..26 {
    tab.press_in("Face north", "right")
    expect heights_under_buttons(tab) == []
  }
}

test "on any day, and however far the camera pulls back, no signs overlap" {
  set_time_limit(300s)
  (width, height) = each(phones)
  tab = open_phone(width, height)
  look_at_many_days(tab, () => {
    expect overlapping_signs(tab) == [] and heights_on_signs(tab) == []
    canvas = tab.bounding_box(css("canvas"))
    for words in read_picture().filter(it => not it.text[0].is_digit() and it.text != "?") {
      expect 8.0 < words.y < canvas.height - 8.0
    }
  })
}

test "the sliders and Release fit with the longest of notes, and with a warning about the save" {
  set_time_limit(120s)
  (width, height) = each((844, 390), (932, 430), (390, 800))
  tab = open_phone(width, height)
  store_text(tab, "damaged")
  wait(8s)
  set_balloon(tab, 2_400, 5, 4)
  expect text_of(tab, ".outlook p").ends_with("each way. Great Kettle would get it there.")
  expect tab.count(css(".trouble")) == 1

  // Typing may have scrolled the page.
  scroll_to_top(tab)
  expect_controls_in_sight(tab, width, height)
}

// All that these selectors find is in sight with the controls, and none of it overlaps.
fn expect_room_for(tab: BrowserTab, width: Int, height: Int, selectors: [Str]) {
  // Typing may have scrolled the page.
  scroll_to_top(tab)
  expect_controls_in_sight(tab, width, height)
  targets = selectors.map(it => css(it))
  expect_in_sight(tab, width, height, targets)
  boxes = targets.flat_map(it => tab.bounding_boxes(it))
  for box in boxes { expect boxes.count(it => it.overlaps(box)) == 1 }
}

test "on a phone, the marks, the limit, the gas and the warning are in sight with the controls" {
  set_time_limit(120s)
  (width, height) = each((390, 800), (844, 390))
  tab = open_phone(width, height)
  store_save(tab, Logbook { day_number: 13, earlier_stars: 30 })
  wait(6s)
  set_balloon(tab, 1_200, 5, 8)
  expect text_of(tab, "button:has(.tag) strong") == "Pumice Green | Great Kettle | Lantern Head"
  expect text_of(tab, ".tag") == "Urgent | Fragile | Urgent"
  expect text_of(tab, ".gas, .limit, .risk")
    == "15 kg of gas | Urgent: 13 min | Takes 14 min. It would be late."
  expect_room_for(tab, width, height, [".tag", ".gas", ".limit", ".risk"])

  tab.click("Mail for Great Kettle")
  set_balloon(tab, 1_200, 5, 7)
  expect text_of(tab, ".limit, .risk") == "Fragile: 8 m² or more | It would break."
  expect_room_for(tab, width, height, [".tag", ".gas", ".limit", ".risk"])
}

test "they stay in sight with ticks on the envelopes, the longest of notes and the pencil's offer" {
  set_time_limit(120s)
  (width, height) = each((390, 800), (844, 390))
  tab = open_phone(width, height)
  launches = [
    launch(:great_kettle, 600, 1, 8), launch(:gull_quay, 900, 2, 7),
    launch(:saltmarsh, 1_500, 1, 7),
  ]

  store_save(tab, Logbook { day_number: 13, launches, has_marks_and_tank: true })
  wait(6s)
  tab.click("Mail for Lantern Head")
  set_balloon(tab, 1_200, 1, 4)
  expect text_of(tab, ".outlook p").ends_with("each way. Pumice Green would get it there.")
  expect_room_for(tab, width, height, [".tag", ".gas", ".limit", ".risk", ".readdress"])
}
