// Mail that needs care, as the player sees it.
import test_tabs { BrowserTab, css, role }
import ./rules/logbook { Logbook }
import ./test_helpers/playing {
  chart_column, leave_report, open_day, open_game, open_saved_text, send, set_balloon, text_of,
}
import ./test_helpers/saves { store_save, store_text }

with test_tabs

fn marked_mail(tab: BrowserTab) -> List<Text> {
  villages = tab.texts(css(".mailbag button:has(.mark) strong"))
  limits = tab.texts(css(".mailbag .mark"))
  List.filled_by(villages.size, i => "{villages[i]}, {limits[i]}")
}

const day_2_marks: List<Text> = ["Gull Quay, Fragile: 6 m² or more", "Windlass, Urgent: 35 min"]

test "from Day 2, the envelopes of mail that needs care give its limit" {
  tab = open_game()
  expect marked_mail(tab) == []
  tab.click("Mail for Gull Quay")
  expect tab.count(css(".caution")) == 0

  days: List<(Int, List<Text>)> = [
    (2, day_2_marks),
    (
      3,
      [
        "Great Kettle, Fragile: 7 m² or more",
        "Little Kettle, Urgent: 31 min",
        "Lantern Head, Urgent: 10 min",
      ],
    ),
    (12, ["Pumice Green, Fragile: 3 m² or more", "Great Kettle, Fragile: 3 m² or more"]),
    (
      13,
      [
        "Pumice Green, Urgent: 13 min",
        "Great Kettle, Fragile: 8 m² or more",
        "Lantern Head, Urgent: 26 min",
      ],
    ),
    (50, ["Great Kettle, Urgent: 24 min", "Little Kettle, Fragile: 6 m² or more"]),
  ]

  for (day_number, marked) in days {
    store_save(tab, Logbook { day_number })
    expect marked_mail(tab) == marked
  }

  expect tab.attribute("Mail for Great Kettle", "aria-description") == "Urgent: 24\u{a0}min"
}

test "Day 4 has its own air, tank and goods, and the two that are urgent give their limits" {
  tab = open_saved_text(`{"day_number":4}`)
  tab.resize(1_366, 768)
  expect tab.is_visible("Dry air. The rings melt at 1,800\u{a0}m.")
  expect text_of(tab, ".gas") == "37 kg of gas"
  envelopes = List.filled_by(5, i => text_of(tab, ".mailbag li:nth-child({i + 1}) .label > *"))
  expect envelopes == [
    "Pumice Green | Good coffee",
    "Gull Quay | A tax demand | Urgent: 6 min",
    "Little Kettle | A wheel of cheese",
    "Lantern Head | Love letters | Urgent: 35 min",
    "Windlass | Seed potatoes",
  ]
}

// What the pad says of these settings, which is the same with the pencil on and off.
fn caution_for(tab: BrowserTab, village: Str, meters: Int, lift: Int, parachute: Int) -> Text {
  tab.click("Mail for {village}")
  set_balloon(tab, meters, lift, parachute)
  said = text_of(tab, ".risk")
  tab.click("Pencil in the route")
  expect text_of(tab, ".risk") == said
  tab.click("Pencil in the route")
  said
}

fn deliver_unmarked_mail(tab: BrowserTab) {
  send(tab, "Pumice Green", 1_500, 1, 1)
  send(tab, "Saltmarsh", 1_200, 2, 1)
  send(tab, "Lantern Head", 900, 1, 5)
}

test "the pad warns of a parcel that would be late or break, and one that does is a miss" {
  set_time_limit(300s)
  tab = open_day(2)
  expect tab.count(css(".caution")) == 0
  expect caution_for(tab, "Windlass", 3_000, 2, 6) == "Takes 37 min. It would be late."
  send(tab, "Windlass", 3_000, 2, 6)
  expect text_of(tab, ".news") == "It reached Windlass late. Windlass is still waiting."
  expect text_of(tab, ".ledger .fate") == "Late" and text_of(tab, ".tally") == "0 of 5 delivered"
  expect text_of(tab, ".gas") == "37 kg of gas"
  expect chart_column(tab, "small") == List.filled(10, "1 flight")

  expect caution_for(tab, "Windlass", 3_000, 2, 5) == "Takes 35 min."
  send(tab, "Windlass", 3_000, 2, 5)

  expect caution_for(tab, "Gull Quay", 2_400, 5, 5) == "It would break."
  expect text_of(tab, ".limit") == "Fragile: 6 m² or more"
  send(tab, "Gull Quay", 2_400, 5, 5)
  expect text_of(tab, ".news") == "It reached Gull Quay broken. Gull Quay is still waiting."

  expect caution_for(tab, "Gull Quay", 2_400, 5, 6) == ""
  send(tab, "Gull Quay", 2_400, 5, 6)
  expect text_of(tab, ".ledger .fate") == "Late | Delivered | Broken | Delivered"
  expect text_of(tab, ".ledger .pin.astray") == "1 | 3" and text_of(tab, ".gas") == "25 kg of gas"

  deliver_unmarked_mail(tab)
  expect tab.is_visible(role(:img, "2 of 3 stars"))
  expect text_of(tab, ".summary") == "7 balloons flown: 5 delivered, 2 spoiled."
}

test "a flight that takes just its limit is in time, and a second more is late" {
  set_time_limit(120s)
  (day_number, village, meters, lift, parachute, caution, fate) = each(
    (3, "Lantern Head", 900, 3, 7, "Takes 10 min.", "Delivered"),
    (13, "Pumice Green", 1_200, 5, 8, "Takes 14 min. It would be late.", "Late"),
  )

  tab = open_day(day_number)
  expect caution_for(tab, village, meters, lift, parachute) == caution
  send(tab, village, meters, lift, parachute)
  expect text_of(tab, ".ledger .fate") == fate
}

test "a parcel that would break, but comes down elsewhere, is astray or lost and not spoiled" {
  set_time_limit(180s)
  tab = open_day(2)
  expect caution_for(tab, "Gull Quay", 1_200, 2, 1) == "It would break."
  send(tab, "Gull Quay", 1_200, 2, 1)
  expect text_of(tab, ".news") == "It went to Saltmarsh by mistake. Gull Quay is still waiting."
  for lift in [9, 9, 9, 9, 1] { send(tab, "Gull Quay", 600, lift, 1) }
  expect text_of(tab, ".summary") == "6 balloons flown: 0 delivered, 1 astray, 5 lost."
}

test "an older save's try goes on with no marks and no tank, and the next try has both" {
  set_time_limit(300s)
  tab = open_game()
  tab.click("Fast flights")
  store_text(
    tab,
    `{"day_number":2,"launches":[{"address":"gull_quay","settings":{"lift":5,"release":8,"parachute":5}}],"earlier_stars":3,"best_stars":0}`,
  )

  tab.reload()
  expect text_of(tab, ".mailbag h2") == "Day 2" and text_of(tab, ".total-stars") == "★ 3"
  expect tab.is_visible("Mail for Gull Quay, delivered") and tab.count(css(".mark, .gas")) == 0
  send(tab, "Windlass", 3_000, 2, 6)
  tab.reload()
  expect text_of(tab, ".tally") == "2 of 5 delivered" and tab.count(css(".mark, .gas")) == 0
  deliver_unmarked_mail(tab)
  expect text_of(tab, ".total-stars") == "★ 6"

  leave_report(tab, "Try this day again")
  expect marked_mail(tab) == day_2_marks and text_of(tab, ".gas") == "39 kg of gas"
  expect text_of(tab, ".total-stars") == "★ 6"
  send(tab, "Gull Quay", 2_400, 5, 5)
  expect text_of(tab, ".ledger .fate") == "Broken"
  tab.reload()
  expect text_of(tab, ".ledger .fate") == "Broken" and text_of(tab, ".gas") == "34 kg of gas"
}
