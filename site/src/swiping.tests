// What a finger does to the sliders, on a phone whose page has to be scrolled.
import test_tabs { BrowserTab, css }
import ./playing { open_saved, text_of }
import ./rules/logbook { Logbook }

with test_tabs

const sliders: List<Text> = ["Let go at", "Lift", "Parachute"]

fn open_short_phone() -> BrowserTab {
  tab = open_saved(Logbook { day_number: 13 })
  tab.resize(390, 664)
  tab
}

fn scrolled_by(tab: BrowserTab) -> F64 { 0.0 - tab.bounding_box(css("main")).y }

// The settings as the pad gives them, and then where the sliders' thumbs are.
fn settings(tab: BrowserTab) -> Text {
  "{text_of(tab, ".reading b")} at {sliders.map(it => tab.value(it)).join(" ")}"
}

test "a swipe up from the end of a slider scrolls the page, and costs no more gas" {
  set_time_limit(120s)
  (tab, slider) = (open_short_phone(), each(sliders))
  box = tab.bounding_box(slider)
  tab.finger_down(slider, box.width - 4.0, box.height / 2.0)
  tab.finger_move(slider, box.width - 4.0, box.height / 2.0 - 120.0)
  tab.finger_up()
  expect scrolled_by(tab) > 0.0
  expect settings(tab) == "1,200 m | 5 kg | 4 m² at 4 5 4"
  tab.tap("Release for Pumice Green")
  expect text_of(tab, ".gas") == "10 kg of gas"
}

test "a tap or a sideways drag sets one slider, and doesn't scroll" {
  tab = open_short_phone()
  box = tab.bounding_box("Lift")
  tab.finger_down("Lift", box.width - 4.0, box.height / 2.0)
  tab.finger_up()
  expect settings(tab) == "1,200 m | 9 kg | 4 m² at 4 9 4"
  tab.finger_down("Lift", box.width - 4.0, box.height / 2.0)
  tab.finger_move("Lift", 4.0, box.height / 2.0)
  tab.finger_up()
  expect settings(tab) == "1,200 m | 1 kg | 4 m² at 4 1 4" and scrolled_by(tab) == 0.0
}
