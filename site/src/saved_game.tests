// What's kept between visits, and what the player is told when that goes wrong.
import json
import test_tabs { BrowserTab, css, role }
import ./test_helpers/playing {
  expect_called_off, expect_new_try, five_deliveries, four_deliveries, launch, leave_report,
  let_report_settle, open_game, open_saved, open_saved_text, send, set_balloon, short_hop, text_of,
  wait_for_landing,
}
import ./test_helpers/saves { store_save, store_text, stored_text }

with test_tabs

const unreadable = "Your saved game couldn't be read, so this is Day 1."
const unsaved = "This game isn't being saved."

fn alerts(tab: BrowserTab) -> Text { tab.texts(role(:alert)).join(" | ") }

test "a reload doesn't call back a balloon" {
  tab = open_game()
  tab.click("Release for Pumice Green")
  tab.reload()
  expect text_of(tab, ".supply") == "7 left" and tab.count(css(".supply .used")) == 1
  expect text_of(tab, ".news") == "Lost in the wilds, 560 m WNW of Pumice Green."
}

test "a reload forgets the address, the settings and the map, and keeps the pencil off" {
  tab = open_saved_text(`{"day_number":2}`)
  tab.click("Mail for Windlass")
  set_balloon(tab, 2_400, 3, 7)
  for control in ["Map", "Pencil in the route"] { tab.click(control) }
  expect tab.attribute("Map", "aria-pressed") == "true"
  tab.reload()
  expect text_of(tab, ".reading b, .release") == "1,200 m | 5 kg | 4 m² | Release for Pumice Green"
  expect tab.attribute("Map", "aria-pressed") == "false"
  expect text_of(tab, ".outlook p")
    == "You're flying by eye. The rings' shadows hint at where each height leads."
}

test "a try is saved in just these words" {
  set_time_limit(120s)
  tab = open_saved_text(`{"day_number":2}`)
  tab.click("Fast flights")
  send(tab, "Gull Quay", 2_400, 5, 6)
  tab.click("Call it a day")
  expect stored_text(tab)
    == `{"day_number":2,"launches":[{"address":"gull_quay","settings":{"lift":5,"release":8,"parachute":6}}],"earlier_stars":0,"best_stars":0,"is_strict":true,"is_called_off":true}`
}

test "a Day 13 that the first release saved comes back as it was played" {
  launches = [
    `{"address":"pumice_green","settings":{"lift":3,"release":4,"parachute":9}}`,
    `{"address":"great_kettle","settings":{"lift":5,"release":3,"parachute":8}}`,
    `{"address":"lantern_head","settings":{"lift":3,"release":9,"parachute":6}}`,
  ]

  tab = open_saved_text(
    `{"day_number":13,"earlier_stars":20,"launches":[` + launches.join(",") + "]}"
  )
  expect text_of(tab, ".mailbag h2") == "Day 13" and text_of(tab, ".total-stars") == "★ 20"
  expect tab.is_visible("Crisp air. The rings melt at 2,100\u{a0}m.")
  expect text_of(tab, ".mailbag strong")
    == "Pumice Green | Gull Quay | Great Kettle | Saltmarsh | Lantern Head"
  expect text_of(tab, ".ledger .fate") == "Delivered | Went to Gull Quay | Delivered"

  // It lands 130.1 m east and 313.9 m north of the village.
  expect text_of(tab, ".news") == "Delivered! It came down 340 m NNE of Lantern Head."
}

test "a save that has no best try opens with the same day, flights and stars" {
  (text, title, supply, total) = each(
    (Text(`{"day_number": 12, "launches": [], "earlier_stars": 30}`), "Day 12", "8 left", "★ 30"),
    ("\{\"launches\":{json.encode(five_deliveries)},\"earlier_stars\":4}", "Day 1", "", "★ 7"),
  )

  tab = open_saved_text(text)
  expect text_of(tab, ".mailbag h2") == title and text_of(tab, ".total-stars") == total
  expect text_of(tab, ".supply") == supply and alerts(tab) == ""
}

test "a logbook that can't be read starts Day 1" {
  tab = open_saved_text(`{"day_number": 0}`)
  expect text_of(tab, ".mailbag h2") == "Day 1" and tab.is_enabled("Release for Pumice Green")
}

test "a release saves over a damaged logbook, whose text is kept aside" {
  damaged = `{"day_number": 12, "launch`
  tab = open_saved_text(damaged)
  tab.click("Release for Pumice Green")
  tab.reload()
  expect text_of(tab, ".mailbag h2, .supply") == "Day 1 | 7 left" and alerts(tab) == ""
  expect tab.stored(:local, "logbook.unread") == damaged
}

test "play goes on when the browser can't save" {
  set_time_limit(120s)
  tab = open_saved(Logbook { launches: List.filled(8, short_hop) })
  expect tab.is_visible(role(:img, "0 of 3 stars"))
  tab.set_storage_full(true)
  leave_report(tab, "Start Day 2")
  expect text_of(tab, ".mailbag h2") == "Day 2" and text_of(tab, ".supply") == "8 left"
  for _ in 0..2 { send(tab, "Pumice Green", 600, 9, 1) }
  expect text_of(tab, ".mailbag h2") == "Day 2" and text_of(tab, ".supply") == "6 left"
}

test "a try can be ended when the browser can't save, and the player is told that it wasn't saved" {
  tab = open_saved(Logbook { launches: four_deliveries })
  tab.set_storage_full(true)
  tab.click("Call it a day")
  expect_called_off(tab, 1, "4 balloons flown: 4 delivered.")
  expect tab.is_visible("This game isn't being saved.")

  tab.set_storage_full(false)
  leave_report(tab, "Start Day 2")
  tab.reload()
  expect_new_try(tab, 39)
  expect text_of(tab, ".total-stars") == "★ 1"
}

test "the player is told of a save that's cut short, and then of a storage that's full" {
  set_time_limit(120s)
  tab = open_game()
  tab.click("Fast flights")
  expect alerts(tab) == ""
  store_text(tab, `{"day_number": 12, "earlier_stars": 30, "launch`)
  tab.reload()
  expect text_of(tab, ".mailbag h2") == "Day 1" and alerts(tab) == unreadable
  for (is_full, alert) in [(false, ""), (true, unsaved), (false, "")] {
    tab.set_storage_full(is_full)
    tab.click("Release for Pumice Green")
    expect alerts(tab) == alert
    wait_for_landing(tab)
    expect alerts(tab) == alert
  }

  tab.reload()
  expect text_of(tab, ".ledger .pin") == "1 | 2 | 3" and alerts(tab) == ""
}

test "any save that can't be read is reported, until a release and never after it" {
  set_time_limit(120s)
  tab = open_game()
  for damaged in [
    "",
    "null",
    "[]",
    "Day 12",
    `{"day_number": 0}`,
    `{"day_number": "12"}`,
    `{"earlier_stars": -1}`,
    `{"best_stars": 4}`,
    `{"launches": [{"address": "atlantis"}]}`,
  ] {
    store_text(tab, damaged)
    tab.reload()
    expect text_of(tab, ".mailbag h2") == "Day 1" and alerts(tab) == unreadable
  }

  tab.click("Fast flights")
  tab.click("Mail for Gull Quay")
  expect alerts(tab) == unreadable

  // The damaged text stays where it is, since nothing can be saved over it.
  tab.set_storage_full(true)
  for _ in 0..8 {
    send(tab, "Saltmarsh", 600, 9, 1)
    expect alerts(tab) == unsaved
  }

  leave_report(tab, "Try this day again")
  expect alerts(tab) == unsaved
}

test "after any move, the player is warned just when that move wasn't saved" {
  set_time_limit(120s)
  refusals = each([true, false, true], [false, true, false], [true, true, false])
  release_button = css(".release")
  tab = open_saved(Logbook { launches: List.filled(7, short_hop) })
  tab.click("Fast flights")
  for i, button in [release_button, each("Try this day again", "Start Day 2"), release_button] {
    earlier = stored_text(tab)
    tab.set_storage_full(refusals[i])
    let_report_settle()
    tab.click(button)
    wait_for_landing(tab)
    expect (stored_text(tab) == earlier) == refusals[i]
    expect alerts(tab) == (if refusals[i] { unsaved } else { "" })
  }
}

test "a tab that couldn't save doesn't later save over the stars that another has earned" {
  set_time_limit(120s)
  (flown, button) =
    each((0, "Release for Saltmarsh"), (7, "Start Day 2"), (7, "Try this day again"))

  tab = open_saved(Logbook { launches: List.filled(flown, short_hop) })
  tab.set_storage_full(true)
  send(tab, "Saltmarsh", 600, 9, 1)
  tab.set_storage_full(false)
  store_save(tab, Logbook { day_number: 5, earlier_stars: 9 })
  let_report_settle()
  tab.click(button)
  warning = alerts(tab)
  tab.reload()
  expect text_of(tab, ".mailbag h2") == "Day 5" and text_of(tab, ".total-stars") == "★ 9"
  expect warning == unsaved
}

test "saving works again once there's room, whatever was left in the storage" {
  set_time_limit(120s)
  tab = open_saved_text(each(`{"day_number": 1}`, "damaged"))
  tab.set_storage_full(true)
  send(tab, "Saltmarsh", 600, 9, 1)
  tab.set_storage_full(false)

  // Room may have been made by clearing the site's data.
  if each(false, true) { store_text(tab, none) }
  send(tab, "Saltmarsh", 600, 9, 1)
  expect alerts(tab) == ""
  tab.reload()
  expect text_of(tab, ".supply") == "6 left"
}
