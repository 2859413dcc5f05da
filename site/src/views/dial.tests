// What a finger does to the sliders, on a phone whose page has to be scrolled.
import random
import test_tabs { BrowserTab, css }
import ../rules/logbook { Logbook }
import ../test_helpers/layout { scroll_to_top }
import ../test_helpers/playing { open_saved, text_of }

with test_tabs

const sliders: List<Text> = ["Let go at", "Lift", "Parachute"]

fn open_short_phone() -> BrowserTab {
  tab = open_saved(Logbook { day_number: 13 })
  tab.resize(390, 664)
  tab
}

fn scrolled_by(tab: BrowserTab) -> F64 { 0.0 - tab.bounding_box(css("main")).y }

// The settings as the pad gives them, and then where the sliders' thumbs are.
fn settings(tab: BrowserTab) -> Text {
  "{text_of(tab, ".reading b")} at {sliders.map(it => tab.value(it)).join(" ")}"
}

test "a swipe up from the end of a slider scrolls the page, and costs no more gas" {
  set_time_limit(120s)
  (tab, slider) = (open_short_phone(), each(sliders))
  box = tab.bounding_box(slider)
  tab.finger_down(slider, box.width - 4.0, box.height / 2.0)
  tab.finger_move(slider, box.width - 4.0, box.height / 2.0 - 120.0)
  tab.finger_up()
  expect scrolled_by(tab) > 0.0
  expect settings(tab) == "1,200 m | 5 kg | 4 m² at 4 5 4"
  tab.tap("Release for Pumice Green")
  expect text_of(tab, ".gas") == "10 kg of gas"
}

test "a tap or a sideways drag sets one slider, and doesn't scroll" {
  tab = open_short_phone()
  box = tab.bounding_box("Lift")
  tab.finger_down("Lift", box.width - 4.0, box.height / 2.0)
  tab.finger_up()
  expect settings(tab) == "1,200 m | 9 kg | 4 m² at 4 9 4"
  tab.finger_down("Lift", box.width - 4.0, box.height / 2.0)
  tab.finger_move("Lift", 4.0, box.height / 2.0)
  tab.finger_up()
  expect settings(tab) == "1,200 m | 1 kg | 4 m² at 4 1 4" and scrolled_by(tab) == 0.0
}

// One of a slider's nine notches. Both are counted from 0.
data Spot { slider: Int, notch: Int }

// What happens once the page has begun to scroll.
type Sequel = nothing | turn_sideways | come_back | second_finger(Spot)

type Gesture =
  | tap(Spot)
  | drag(Spot, to: Int)
  | click(Spot)
  | home_key(Spot)
  | wheel(Spot)
  | brush_then_swipe(Spot, brushed: Int)
  | swipe(Spot, slant: Int, sequel: Sequel)

// From the top left corner of the page, which moves as it's scrolled.
fn place_of(tab: BrowserTab, spot: Spot) -> (F64, F64) {
  box = tab.bounding_box(sliders[spot.slider])
  (
    box.x + 8.0 + (box.width - 16.0) * F64(spot.notch) / 8.0,
    box.y + box.height / 2.0 + scrolled_by(tab),
  )
}

fn put_finger(tab: BrowserTab, spot: Spot, finger: Int) {
  (x, y) = place_of(tab, spot)
  tab.finger_down(css("main"), x, y, finger: finger)
}

// The first finger has to be down already.
fn swipe(tab: BrowserTab, from: Spot, slant: Int, sequel: Sequel) {
  (page, (x, y)) = (css("main"), place_of(tab, from))
  tab.finger_move(page, min(x + F64(slant), 385.0), y - 50.0)
  expect scrolled_by(tab) > 0.0
  match sequel {
    :nothing => {}
    :turn_sideways => tab.finger_move(page, x - 100.0, y)
    :come_back => tab.finger_move(page, x, y + 60.0)
    :second_finger(spot) => {
      put_finger(tab, spot, 2)
      tab.finger_up(finger: 2)
    }
  }

  tab.finger_up()
}

// Makes the gesture, and returns where it should leave a slider. Scrolling moves none.
fn make(tab: BrowserTab, gesture: Gesture) -> Spot? {
  page = css("main")
  match gesture {
    :tap(spot) => make(tab, :drag(spot, spot.notch))
    :drag(from, notch) => {
      to = Spot { ..from, notch }
      (x, y) = place_of(tab, to)
      put_finger(tab, from, 1)
      if to != from { tab.finger_move(page, x, y) }
      tab.finger_up()
      to
    }
    :click(spot) => {
      (x, y) = place_of(tab, spot)
      tab.point_at(page, x, y)
      tab.pointer_down()
      tab.pointer_up()
      spot
    }
    :home_key(spot) => {
      tab.press_in(sliders[spot.slider], "home")
      Spot { ..spot, notch: 0 }
    }
    :wheel(spot) => {
      tab.scroll_by(sliders[spot.slider], 0.0, 40.0)
      none
    }
    :brush_then_swipe(from, notch) => {
      put_finger(tab, from, 1)
      put_finger(tab, Spot { ..from, notch }, 2)
      tab.finger_up(finger: 2)
      swipe(tab, from, 0, :nothing)
      none
    }
    :swipe(from, slant, sequel) => {
      put_finger(tab, from, 1)
      swipe(tab, from, slant, sequel)
      none
    }
  }
}

fn draw_gesture(edit rng: random.Rng) -> Gesture {
  spot = Spot { slider: rng.below(3), notch: rng.below(9) }
  other = Spot { slider: rng.below(3), notch: rng.below(9) }
  slant = rng.below(61) - 30
  gestures: List<Gesture> = [
    :tap(spot),
    :drag(spot, other.notch),
    :click(spot),
    :home_key(spot),
    :wheel(spot),
    :brush_then_swipe(spot, other.notch),
    :swipe(spot, slant, :nothing),
    :swipe(spot, slant, :turn_sideways),
    :swipe(spot, slant, :come_back),
    :swipe(spot, slant, :second_finger(other)),
  ]

  gestures[rng.below(gestures.size)]
}

test "whatever came before, scrolling changes no setting, and any other gesture sets its slider" {
  set_time_limit(300s)
  tab = open_short_phone()
  var rng = random.new(each(1, 2, 3)), notches = [2, 4, 3]
  for _ in 0..30 {
    if make(tab, draw_gesture(edit rng)) is some(spot) { notches[spot.slider] = spot.notch }
    (level, lift, parachute) = (notches[0] + 2, notches[1] + 1, notches[2] + 1)
    expect settings(tab)
      == "{(level * 300).with_commas()} m | {lift} kg | {parachute} m² at {level} {lift} {parachute}"
    scroll_to_top(tab)
  }
}
