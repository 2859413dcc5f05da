import test_tabs
import ./test_helpers/playing { open_day, open_game, send, text_of, wait_for_landing }

data Listener {}

Listener is Speaker {
  fn sound(self, _hertz: F64, _delay: F64) {}
}

with test_tabs, Speaker = Listener {}

// The pitch of each note so far, to the nearest hertz.
fn heard() -> List<Int> {
  Speaker.sound.calls.map(it => it.args.hertz.round().to_int_clamped())
}

// Every flight begins with C, G and C as it's released, and C and G as it lets go.
const opening: List<Int> = [262, 392, 523, 1_047, 784]

test "a flight ends with a falling tune if it's lost, a wavering one if astray, and else a rising one" {
  set_time_limit(120s)
  tab = open_game()
  tab.click("Fast flights")
  endings: List<(Int, Int, List<Int>)> = [
    (1_200, 4, [311, 262, 196]),
    (900, 6, [523, 494, 523]),
    (1_500, 6, [523, 659, 784, 1_047, 1_319]),
  ]

  for (meters, parachute, ending) in endings {
    earlier = heard().size
    send(tab, "Pumice Green", meters, 5, parachute)
    expect heard()[earlier..] == opening + ending
  }

  expect text_of(tab, ".ledger .fate") == "Lost in the wilds | Went to Saltmarsh | Delivered"
}

test "a spoiled parcel gets the tune of one that went astray" {
  set_time_limit(120s)
  tab = open_day(2)
  send(tab, "Gull Quay", 2_400, 5, 5)
  expect text_of(tab, ".ledger .fate") == "Broken" and heard() == opening + [523, 494, 523]
}

test "with Mute on, no flight plays a note" {
  set_time_limit(120s)
  tab = open_game()
  for control in ["Fast flights", "Mute"] { tab.click(control) }
  for (meters, parachute) in [(1_200, 4), (900, 6), (1_500, 6)] {
    send(tab, "Pumice Green", meters, 5, parachute)
  }

  expect heard() == []
  tab.click("Mute")
  tab.click("Release for Gull Quay")
  expect heard() == opening[..3]
}

test "a press during a flight plays nothing, and Mute silences the rest of it" {
  tab = open_game()
  tab.press_in("Release for Pumice Green", "enter")
  tab.press("enter")
  tab.click("Mute")
  wait_for_landing(tab)
  expect heard() == opening[..3]
}
