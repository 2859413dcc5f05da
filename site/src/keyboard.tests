// Playing with the keys alone.
import test_tabs { css, role, wait }
import ./rules/logbook { Logbook }
import ./test_helpers/playing {
  hold, open_game, open_saved, set_balloon, short_hop, text_of, wait_for_landing,
}

with test_tabs

test "Tab reaches all that the pointer can work, and nothing is told only to a mouse" {
  set_time_limit(120s)
  tab = open_saved(Logbook { launches: List.filled(each(0, 8), short_hop), earlier_stars: 2 })
  controls = "canvas, button:enabled, input:enabled"
  count = tab.count(css(controls))

  // The ledger and the browser's own bar may each take a press.
  var reached = Set<Text>()
  for _ in 0..count + 2 {
    tab.press("tab")
    if tab.count(css(":is({controls}):focus")) == 1 { reached.add(tab.name_of(css(":focus"))) }
  }

  expect reached.size == count
  expect tab.count(css("[title]")) == 0
}

test "Enter releases the next balloon once a parcel has landed, and only one if it's held down" {
  set_time_limit(120s)
  tab = open_game()
  tab.click("Fast flights")
  tab.press_in("Pencil in the route", "tab")
  for left in ["7 left", "6 left"] {
    tab.press("enter")
    wait_for_landing(tab)
    expect text_of(tab, ".supply") == left and tab.is_focused("Release for Pumice Green")
  }

  hold(tab, "enter")
  expect text_of(tab, ".supply") == "5 left" and tab.is_enabled("Release for Pumice Green")
}

test "whatever becomes of a parcel, the focus is where the player left it" {
  set_time_limit(120s)
  key = each("enter", "space")
  tab = open_game()
  tab.click("Fast flights")

  // One is lost, one goes astray, and one is delivered, which changes the button's words.
  for (meters, lift, parachute, button) in [
    (1_200, 5, 4, "Release for Pumice Green"),
    (900, 5, 6, "Release for Pumice Green"),
    (1_500, 5, 6, "Release for Gull Quay"),
  ] {
    set_balloon(tab, meters, lift, parachute)
    tab.press_in(css(".release"), key)

    // A press during the flight does nothing.
    tab.press(key)
    wait_for_landing(tab)
    expect tab.is_focused(button)
  }

  expect text_of(tab, ".supply") == "5 left"
  for elsewhere in ["Map", "Pencil in the route", "How to play"] {
    tab.press_in(css(".release"), key)
    tab.focus(elsewhere)
    wait_for_landing(tab)
    expect tab.is_focused(elsewhere)
  }

  // A click on a heading takes the focus away too.
  tab.press_in(css(".release"), key)
  tab.click(css(".mailbag h2"))
  wait_for_landing(tab)
  expect not tab.is_focused(css(".release"))
}

test "in a narrow window, the keyboard can find out what a button's icon means" {
  tab = open_game()
  tab.resize(800, 600)
  tab.press_in("Map", "tab")
  wait(1s)
  expect tab.texts(role(:tooltip)) == ["Fast flights"]
}
