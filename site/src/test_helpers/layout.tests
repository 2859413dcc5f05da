// Says what the player can see without scrolling.
import test_tabs { BrowserTab, css }
import ./playing { text_of }

// Each target has to find something, and all that it finds has to be whole and inside a window of
// this size. On an upright phone, whatever scrolls up goes behind the island, which doesn't count.
pub fn expect_in_sight(tab: BrowserTab, width: Int, height: Int, targets: [Text]) {
  stage = tab.bounding_box(css(".stage"))
  for target in targets {
    boxes = tab.bounding_boxes(target)
    expect not boxes.is_empty()
    for box in boxes {
      expect box.width > 0.0 and 0.0 <= box.x and box.x + box.width <= F64(width)
      expect box.height > 0.0 and 0.0 <= box.y and box.y + box.height <= F64(height)
      expect not box.overlaps(stage)
    }
  }
}

pub fn expect_controls_in_sight(tab: BrowserTab, width: Int, height: Int) {
  expect_in_sight(tab, width, height, ["Let go at", "Lift", "Parachute", css(".release")])
}

// A try has just started, and its day's number and all five envelopes show.
pub fn expect_new_mail_in_sight(tab: BrowserTab, width: Int, height: Int, title: Str) {
  expect text_of(tab, ".mailbag h2, .supply") == "{title} | 8 left"
  expect tab.bounding_boxes(css(".mailbag button")).size == 5
  expect_in_sight(tab, width, height, [css(".mailbag h2"), css(".mailbag button")])
}

pub fn scroll_to_top(tab: BrowserTab) { tab.scroll_by(css("canvas"), 0.0, -2_000.0) }
