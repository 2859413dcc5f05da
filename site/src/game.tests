// Whole days, and what's kept between visits.
import json
import test_tabs { BrowserTab, css, role, wait }
import ./test_helpers/playing {
  five_deliveries, four_deliveries, launch, leave_report, let_report_settle, open_game, open_saved,
  open_saved_text, send, send_all, set_balloon, short_hop, text_of, wait_for_landing,
}
import ./test_helpers/saves { store_save, store_text, stored_text }

with test_tabs

test "three stars outlast another try, a reload and a try that earns none" {
  set_time_limit(300s)
  tab = open_saved(Logbook { launches: five_deliveries })
  tab.click("Fast flights")
  leave_report(tab, "Try this day again")
  expect text_of(tab, ".supply") == "8 left" and text_of(tab, ".total-stars") == "★ 3"
  tab.reload()
  expect text_of(tab, ".supply") == "8 left" and text_of(tab, ".total-stars") == "★ 3"
  for _ in 0..8 {
    tab.click("Release for Pumice Green")
    wait_for_landing(tab)
  }

  expect tab.is_visible(role(:img, "0 of 3 stars")) and tab.count(css(".earned")) == 0
  expect tab.is_visible("Your best today: ★ 3")
  leave_report(tab, "Start Day 2")
  expect text_of(tab, ".mailbag h2") == "Day 2" and text_of(tab, ".total-stars") == "★ 3"
}

test "a day that earns three stars twice counts once" {
  set_time_limit(300s)
  tab = open_saved(Logbook { launches: List.filled(8, short_hop) })
  tab.click("Fast flights")
  for _ in 0..2 {
    leave_report(tab, "Try this day again")
    send_all(tab, five_deliveries)
    expect text_of(tab, ".total-stars") == "★ 3"
    expect not tab.has_text(css(".day-report"), "Your best")
  }

  leave_report(tab, "Start Day 2")
  expect text_of(tab, ".total-stars") == "★ 3"
}

// Whole tries of Day 1, by the stars that they earn.
const tries_by_stars: List<List<Launch>> = [
  List.filled(8, short_hop),
  four_deliveries + List.filled(4, short_hop),
  List.filled(2, short_hop) + five_deliveries,
  five_deliveries,
]

// Adds flights to whatever the page has saved, which is far quicker than flying them.
fn fly_elsewhere(tab: BrowserTab, launches: List<Launch>) {
  book = json.decode<Logbook>(stored_text(tab) else panic("the game has been saved"))
  store_save(tab, Logbook { ..book, launches })
}

test "whatever its tries earn, a day adds the best of them to the total, and no press lowers it" {
  set_time_limit(300s)
  tries = [each(0..=3), each(0..=3), 1]
  tab = open_saved(Logbook { earlier_stars: 10 })
  var best = 0
  for i, stars in tries {
    if i > 0 { leave_report(tab, "Try this day again") }
    expect text_of(tab, ".total-stars") == "★ {10 + best}"
    fly_elsewhere(tab, tries_by_stars[stars])
    expect tab.is_visible(role(:img, "{stars} of 3 stars"))
    expect text_of(tab, ".best") == (if best > stars { "Your best today: ★ {best}" } else { "" })
    best = max(best, stars)
    expect text_of(tab, ".total-stars") == "★ {10 + best}"
  }

  // The next day starts with no best of its own.
  leave_report(tab, "Start Day 2")
  expect text_of(tab, ".total-stars") == "★ {10 + best}"
  fly_elsewhere(tab, List.filled(8, short_hop))
  expect tab.is_visible(role(:img, "0 of 3 stars")) and text_of(tab, ".best") == ""
  expect text_of(tab, ".total-stars") == "★ {10 + best}"
}

test "a day starts over with its first village, whichever was picked last" {
  tab = open_saved(Logbook { launches: List.filled(7, short_hop) })
  send(tab, "Windlass", 600, 9, 1)
  leave_report(tab, "Try this day again")
  expect tab.is_enabled("Release for Pumice Green")
}

test "a reload doesn't call back a balloon" {
  tab = open_game()
  tab.click("Release for Pumice Green")
  tab.reload()
  expect text_of(tab, ".supply") == "7 left" and tab.count(css(".supply .used")) == 1
  expect text_of(tab, ".news") == "Lost in the wilds, 560 m WNW of Pumice Green."
}

test "a Day 13 that the first release saved comes back as it was played" {
  launches = [
    `{"address":"pumice_green","settings":{"lift":3,"release":4,"parachute":9}}`,
    `{"address":"great_kettle","settings":{"lift":5,"release":3,"parachute":8}}`,
    `{"address":"lantern_head","settings":{"lift":3,"release":9,"parachute":6}}`,
  ]

  tab = open_saved_text(
    `{"day_number":13,"earlier_stars":20,"launches":[` + launches.join(",") + "]}"
  )
  expect text_of(tab, ".mailbag h2") == "Day 13" and text_of(tab, ".total-stars") == "★ 20"
  expect tab.is_visible("Crisp air. The rings melt at 2,100\u{a0}m.")
  expect text_of(tab, ".mailbag strong")
    == "Pumice Green | Gull Quay | Great Kettle | Saltmarsh | Lantern Head"
  expect text_of(tab, ".ledger .fate") == "Delivered | Went to Gull Quay | Delivered"

  // It lands 130.1 m east and 313.9 m north of the village.
  expect text_of(tab, ".news") == "Delivered! It came down 340 m NNE of Lantern Head."
}

test "a save that has no best try opens with the same day, flights and stars" {
  (text, title, supply, total) = each(
    (Text(`{"day_number": 12, "launches": [], "earlier_stars": 30}`), "Day 12", "8 left", "★ 30"),
    ("\{\"launches\":{json.encode(five_deliveries)},\"earlier_stars\":4}", "Day 1", "", "★ 7"),
  )

  tab = open_saved_text(text)
  expect text_of(tab, ".mailbag h2") == title and text_of(tab, ".total-stars") == total
  expect text_of(tab, ".supply") == supply and alerts(tab) == ""
}

test "two tabs share one day, even when both have balloons in the air" {
  set_time_limit(120s)
  (first, second) = (open_game(), open_game())
  set_balloon(first, 1_500, 5, 6)
  first.click("Release for Pumice Green")
  second.click("Release for Gull Quay")
  wait(8s)
  for tab in [first, second] {
    expect text_of(tab, ".ledger .fate") == "Delivered | Lost in the wilds"
    expect text_of(tab, ".supply") == "6 left"
  }
}

test "a tab that slept through another's play catches up, and doesn't save over it" {
  (launches, button) = each(
    (List<Launch>(), "Release for Pumice Green"),
    (List.filled(8, short_hop), "Start Day 2"),
    (List.filled(8, short_hop), "Try this day again"),
  )

  tab = open_saved(Logbook { launches })
  later = json.encode(Logbook { day_number: 5, earlier_stars: 9 })
  store_text(tab, later, is_heard: false)
  let_report_settle()
  tab.click(button)
  expect stored_text(tab) == later
  expect text_of(tab, ".mailbag h2") == "Day 5" and text_of(tab, ".total-stars") == "★ 9"
  expect text_of(tab, ".supply") == "8 left"
}

test "a logbook that can't be read starts Day 1" {
  tab = open_saved_text(`{"day_number": 0}`)
  expect text_of(tab, ".mailbag h2") == "Day 1" and tab.is_enabled("Release for Pumice Green")
}

test "play goes on when the browser can't save" {
  set_time_limit(120s)
  tab = open_saved(Logbook { launches: List.filled(8, short_hop) })
  expect tab.is_visible(role(:img, "0 of 3 stars"))
  tab.set_storage_full(true)
  leave_report(tab, "Start Day 2")
  expect text_of(tab, ".mailbag h2") == "Day 2" and text_of(tab, ".supply") == "8 left"
  for _ in 0..2 { send(tab, "Pumice Green", 600, 9, 1) }
  expect text_of(tab, ".mailbag h2") == "Day 2" and text_of(tab, ".supply") == "6 left"
}

const unreadable = "Your saved game couldn't be read, so this is Day 1."
const unsaved = "This game isn't being saved."

fn alerts(tab: BrowserTab) -> Text { tab.texts(role(:alert)).join(" | ") }

test "the player is told of a save that's cut short, and then of a storage that's full" {
  set_time_limit(120s)
  tab = open_game()
  tab.click("Fast flights")
  expect alerts(tab) == ""
  store_text(tab, `{"day_number": 12, "earlier_stars": 30, "launch`)
  tab.reload()
  expect text_of(tab, ".mailbag h2") == "Day 1" and alerts(tab) == unreadable
  for (is_full, alert) in [(false, ""), (true, unsaved), (false, "")] {
    tab.set_storage_full(is_full)
    tab.click("Release for Pumice Green")
    expect alerts(tab) == alert
    wait_for_landing(tab)
    expect alerts(tab) == alert
  }

  tab.reload()
  expect text_of(tab, ".ledger .pin") == "1 | 2 | 3" and alerts(tab) == ""
}

test "any save that can't be read is reported, until a release and never after it" {
  set_time_limit(120s)
  tab = open_game()
  for damaged in [
    "",
    "null",
    "[]",
    "Day 12",
    `{"day_number": 0}`,
    `{"day_number": "12"}`,
    `{"earlier_stars": -1}`,
    `{"best_stars": 4}`,
    `{"launches": [{"address": "atlantis"}]}`,
  ] {
    store_text(tab, damaged)
    tab.reload()
    expect text_of(tab, ".mailbag h2") == "Day 1" and alerts(tab) == unreadable
  }

  tab.click("Fast flights")
  tab.click("Mail for Gull Quay")
  expect alerts(tab) == unreadable

  // The damaged text stays where it is, since nothing can be saved over it.
  tab.set_storage_full(true)
  for _ in 0..8 {
    send(tab, "Saltmarsh", 600, 9, 1)
    expect alerts(tab) == unsaved
  }

  leave_report(tab, "Try this day again")
  expect alerts(tab) == unsaved
}

test "after any move, the player is warned just when that move wasn't saved" {
  set_time_limit(120s)
  refusals = each([true, false, true], [false, true, false], [true, true, false])
  release_button = css(".release")
  tab = open_saved(Logbook { launches: List.filled(7, short_hop) })
  tab.click("Fast flights")
  for i, button in [release_button, each("Try this day again", "Start Day 2"), release_button] {
    earlier = stored_text(tab)
    tab.set_storage_full(refusals[i])
    let_report_settle()
    tab.click(button)
    wait_for_landing(tab)
    expect (stored_text(tab) == earlier) == refusals[i]
    expect alerts(tab) == (if refusals[i] { unsaved } else { "" })
  }
}

test "a tab that couldn't save doesn't later save over the stars that another has earned" {
  set_time_limit(120s)
  (flown, button) =
    each((0, "Release for Saltmarsh"), (7, "Start Day 2"), (7, "Try this day again"))

  tab = open_saved(Logbook { launches: List.filled(flown, short_hop) })
  tab.set_storage_full(true)
  send(tab, "Saltmarsh", 600, 9, 1)
  tab.set_storage_full(false)
  store_save(tab, Logbook { day_number: 5, earlier_stars: 9 })
  let_report_settle()
  tab.click(button)
  warning = alerts(tab)
  tab.reload()
  expect text_of(tab, ".mailbag h2") == "Day 5" and text_of(tab, ".total-stars") == "★ 9"
  expect warning == unsaved
}

test "saving works again once there's room, whatever was left in the storage" {
  set_time_limit(120s)
  tab = open_saved_text(each(`{"day_number": 1}`, "damaged"))
  tab.set_storage_full(true)
  send(tab, "Saltmarsh", 600, 9, 1)
  tab.set_storage_full(false)

  // Room may have been made by clearing the site's data.
  if each(false, true) { store_text(tab, none) }
  send(tab, "Saltmarsh", 600, 9, 1)
  expect alerts(tab) == ""
  tab.reload()
  expect text_of(tab, ".supply") == "6 left"
}

test "the pencil, the speed and the sound stay as they were left" {
  tab = open_game()
  for control in ["Pencil in the route", "Fast flights", "Mute"] { tab.click(control) }
  tab.reload()
  expect not tab.is_checked("Pencil in the route")
  expect text_of(tab, ".news")
    == "Watch the rings drift, then set a balloon to land in the red circle."
  for control in ["Fast flights", "Mute"] {
    expect tab.attribute(control, "aria-pressed") == "true"
  }
}

test "a tab that slept through another's choices changes only the one that's pressed" {
  (control, pencil, hurry, sound) = each(
    ("Pencil in the route", true, true, false),
    ("Fast flights", false, false, false),
    ("Mute", false, true, true),
  )

  // This tab has the pressed choice as the other leaves it, and is behind on the other two.
  tab = open_game()
  tab.click(control)
  chosen = `{"uses_pencil":false,"is_hurrying":true,"has_sound":false}`
  tab.store(:local, "preferences", chosen, is_heard: false)
  tab.click(control)
  expect tab.stored(:local, "preferences")
    == "\{\"uses_pencil\":{pencil},\"is_hurrying\":{hurry},\"has_sound\":{sound}}"
}

test "choices still add up when the browser can't save" {
  tab = open_game()
  tab.set_storage_full(true)
  for control in ["Fast flights", "Mute"] { tab.click(control) }
  for control in ["Fast flights", "Mute"] {
    expect tab.attribute(control, "aria-pressed") == "true"
  }
}

test "Tab reaches all that the pointer can work, and nothing is told only to a mouse" {
  set_time_limit(120s)
  tab = open_saved(Logbook { launches: List.filled(each(0, 8), short_hop), earlier_stars: 2 })
  controls = "canvas, button:enabled, input:enabled"
  count = tab.count(css(controls))

  // The ledger and the browser's own bar may each take a press.
  var reached = Set<Text>()
  for _ in 0..count + 2 {
    tab.press("tab")
    if tab.count(css(":is({controls}):focus")) == 1 { reached.add(tab.name_of(css(":focus"))) }
  }

  expect reached.size == count
  expect tab.count(css("[title]")) == 0
}

test "clicking about at random breaks nothing" {
  set_time_limit(120s)
  open_game().run_random_steps(40)
}
