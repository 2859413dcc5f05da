// These tests read the canvas. From above, at the default size, the crater is at its middle and a
// pixel is a little over 10 m.
import test_tabs { BrowserTab, TestColor, css, role, wait }
import ../test_helpers/looking { is_ink, is_red }
import ../test_helpers/playing { open_game }

with test_tabs

fn open_map() -> BrowserTab {
  tab = open_game()
  tab.click("Map")
  wait(2s)
  tab
}

fn place_on_map(tab: BrowserTab, east: F64, north: F64) -> (F64, F64) {
  box = tab.bounding_box(css("canvas"))
  scale = box.width / 6_900.0
  (box.width / 2.0 + east * scale, box.height / 2.0 - north * scale)
}

fn color_on_map(tab: BrowserTab, east: F64, north: F64) -> TestColor {
  (x, y) = place_on_map(tab, east, north)
  tab.color_at(css("canvas"), x, y)
}

fn point_on_map(tab: BrowserTab, east: F64, north: F64) {
  (x, y) = place_on_map(tab, east, north)
  tab.point_at(css("canvas"), x, y)
}

fn tap_on_map(tab: BrowserTab, east: F64, north: F64) {
  point_on_map(tab, east, north)
  tab.pointer_down()
  tab.pointer_up()
}

// The chart's arrow for the wind below 600 m, which blows northwest.
fn arrow(tab: BrowserTab) -> Text? {
  tab.attribute(css(".wind-chart li:nth-child(9) path"), "transform")
}

test "the cross is drawn where the chart says, and only while the pencil is on" {
  tab = open_map()
  expect is_ink(color_on_map(tab, -1_891.0, -1_190.0))
  tab.click("Pencil in the route")
  wait(1s)
  expect not is_ink(color_on_map(tab, -1_891.0, -1_190.0))
  expect not tab.has_text(css(".outlook"), "The chart says")
}

test "tapping a waiting village addresses the parcel, and moves the red circle to its walking range" {
  tab = open_map()
  expect not is_red(color_on_map(tab, 1_400.0 - 400.0, -1_200.0))
  tap_on_map(tab, 1_400.0, -1_200.0)
  wait(1s)
  expect tab.is_enabled("Release for Great Kettle")
  expect is_red(color_on_map(tab, 1_400.0 - 400.0, -1_200.0))

  // Ashby has no mail today, and nobody lives in the crater.
  tap_on_map(tab, 100.0, 2_150.0)
  tap_on_map(tab, 0.0, 0.0)
  expect tab.is_enabled("Release for Great Kettle")
}

test "a drag turns the island and the chart's arrows, and picks nothing" {
  tab = open_map()
  tab.point_at(css("canvas"), 378.0, 518.0)
  tab.pointer_down()
  tab.point_at(css("canvas"), 478.0, 518.0)
  tab.pointer_up()
  tab.point_at(css("canvas"), 100.0, 518.0)
  expect arrow(tab) == "rotate(281)"
  expect tab.attribute(css(".compass g"), "transform") == "rotate(-34)"
  expect tab.has_text(css(".wind-chart"), "The arrows have turned with the island.")
  expect tab.is_enabled("Release for Pumice Green")
  tab.click("Face north")
  wait(2s)
  expect arrow(tab) == "rotate(315)"
}

test "a touch that's interrupted picks nothing, and the next tap still works" {
  tab = open_map()
  (x, y) = place_on_map(tab, 1_400.0, -1_200.0)
  tab.finger_down(css("canvas"), x, y)
  tab.cancel_touch()
  expect tab.is_enabled("Release for Pumice Green")
  tab.finger_down(css("canvas"), x, y)
  tab.finger_up()
  expect tab.is_enabled("Release for Great Kettle")
}

test "a pin marks where a lost parcel really came down" {
  tab = open_map()
  tab.click("Fast flights")
  tab.click("Pencil in the route")
  expect not is_red(color_on_map(tab, -1_964.0 - 52.0, -1_289.0))
  tab.click("Release for Pumice Green")
  wait(5s)

  // This reads the pin just to the left of its number.
  expect is_red(color_on_map(tab, -1_964.0 - 52.0, -1_289.0))
}

test "the square is shaded out to the margin that the chart gives, and no farther" {
  tab = open_map()

  // The square reaches 566 m from the cross, so its west side is at -2,457.
  (inside, outside) = (color_on_map(tab, -2_430.0, -1_700.0), color_on_map(tab, -2_490.0, -1_700.0))
  tab.click("Pencil in the route")
  wait(1s)
  expect color_on_map(tab, -2_430.0, -1_700.0).g > inside.g + 5
  expect color_on_map(tab, -2_490.0, -1_700.0) == outside
}

test "the rings' thread marks where the wind has taken them, as far as they've risen" {
  tab = open_map()
  (at_900_meters, at_2700_meters) =
    (TestColor { r: 255, g: 208, b: 88, a: 255 }, TestColor { r: 208, g: 176, b: 255, a: 255 })

  // A ring spends 120 seconds in each layer.
  expect color_on_map(tab, -1_404.0, 816.0) == at_900_meters
  expect color_on_map(tab, 1_572.0, 1_152.0) != at_2700_meters
  wait(6s)
  expect color_on_map(tab, 1_572.0, 1_152.0) == at_2700_meters
}

test "a balloon's trail follows the real wind, as far as the balloon has gone" {
  tab = open_map()
  fourth_layer = TestColor { r: 227, g: 232, b: 98, a: 255 }
  tab.click("Release for Pumice Green")

  // It's half way up the fourth layer after 224 seconds, which is 2.8 real ones.
  wait(2s)
  expect color_on_map(tab, -1_063.0, -769.0) != fourth_layer
  wait(2s)
  expect color_on_map(tab, -1_063.0, -769.0) == fourth_layer
}

test "the arrow keys turn the island, as a drag does" {
  tab = open_game()
  tab.press_in(each(css("canvas"), "Face north"), "left")
  expect tab.attribute(css(".compass g"), "transform") == "rotate(-14)"
  expect arrow(tab) == "rotate(301)"
  for key in ["right", "up", "right"] { tab.press(key) }
  expect tab.attribute(css(".compass g"), "transform") == "rotate(14)"
}

test "in a narrow window, the keyboard can find out what a button's icon means" {
  tab = open_game()
  tab.resize(800, 600)
  tab.press_in("Map", "tab")
  wait(1s)
  expect tab.texts(role(:tooltip)) == ["Fast flights"]
}
