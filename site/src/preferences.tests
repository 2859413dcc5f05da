import test_tabs
import ./test_helpers/playing { open_game, text_of }

with test_tabs

test "the pencil, the speed and the sound stay as they were left" {
  tab = open_game()
  for control in ["Pencil in the route", "Fast flights", "Mute"] { tab.click(control) }
  tab.reload()
  expect not tab.is_checked("Pencil in the route")
  expect text_of(tab, ".news")
    == "Watch the rings drift, then set a balloon to land in the red circle."
  for control in ["Fast flights", "Mute"] {
    expect tab.attribute(control, "aria-pressed") == "true"
  }
}

test "a tab that slept through another's choices changes only the one that's pressed" {
  (control, pencil, hurry, sound) = each(
    ("Pencil in the route", true, true, false),
    ("Fast flights", false, false, false),
    ("Mute", false, true, true),
  )

  // This tab has the pressed choice as the other leaves it, and is behind on the other two.
  tab = open_game()
  tab.click(control)
  chosen = `{"uses_pencil":false,"is_hurrying":true,"has_sound":false}`
  tab.store(:local, "preferences", chosen, is_heard: false)
  tab.click(control)
  expect tab.stored(:local, "preferences")
    == "\{\"uses_pencil\":{pencil},\"is_hurrying\":{hurry},\"has_sound\":{sound}}"
}

test "choices still add up when the browser can't save" {
  tab = open_game()
  tab.set_storage_full(true)
  for control in ["Fast flights", "Mute"] { tab.click(control) }
  for control in ["Fast flights", "Mute"] {
    expect tab.attribute(control, "aria-pressed") == "true"
  }
}
