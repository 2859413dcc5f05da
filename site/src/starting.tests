// What's in sight as a new try or day starts.
import test_tabs { BrowserTab, css, wait }
import ./playing { open_saved, send, text_of }
import ./rules/logbook { Logbook }

with test_tabs

// On an upright phone, whatever scrolls up goes behind the island.
fn expect_mail_in_sight(tab: BrowserTab, width: Int, height: Int, title: Str) {
  expect text_of(tab, ".mailbag h2, .supply") == "{title} | 8 left"
  (boxes, stage) =
    (tab.bounding_boxes(css(".mailbag :is(h2, button)")), tab.bounding_box(css(".stage")))
  expect boxes.size == 6
  for box in boxes {
    expect 0.0 <= box.x and box.x + box.width <= F64(width)
    expect 0.0 <= box.y and box.y + box.height <= F64(height) and not box.overlaps(stage)
  }
}

test "after two flights on Day 13 and either ending, Day 14 starts with its mail in sight" {
  set_time_limit(180s)
  (width, height, is_called_off) =
    each((390, 800, true), (844, 390, true), (390, 664, false), (1_280, 585, false))
  tab = open_saved(Logbook { day_number: 13, best_stars: 1 })
  tab.resize(width, height)
  tab.click("Fast flights")
  send(tab, "Pumice Green", 1_200, 5, 8)
  send(tab, "Pumice Green", 3_000, 8, 1)
  if is_called_off { tab.tap("Call it a day") } else { send(tab, "Gull Quay", 900, 2, 7) }
  wait(500ms)
  tab.tap("Start Day 14")
  expect_mail_in_sight(tab, width, height, "Day 14")
}
