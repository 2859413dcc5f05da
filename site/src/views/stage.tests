// These tests read the canvas. From above, at the default size, the crater is at its middle and a
// pixel is a little over 10 m.
import test_tabs { BrowserTab, TestColor, css, wait }
import ../test_helpers/looking { Look, Place, is_ink, is_red, look_from }
import ../test_helpers/playing { open_game }

with test_tabs

const great_kettle = Place { east: 1_400.0, north: -1_200.0 }

fn tap_at(look: Look, place: Place) {
  (x, y) = look.pixel(place)
  look.tab.point_at(css("canvas"), x, y)
  look.tab.pointer_down()
  look.tab.pointer_up()
}

// The chart's arrow for the wind below 600 m, which blows northwest.
fn arrow(tab: BrowserTab) -> Text? {
  tab.attribute(css(".wind-chart li:nth-child(9) path"), "transform")
}

test "the cross is drawn where the chart says, and only while the pencil is on" {
  look = look_from(:overhead)
  cross = Place { east: -1_891.0, north: -1_190.0 }
  expect is_ink(look.color(cross))
  look.tab.click("Pencil in the route")
  wait(1s)
  expect not is_ink(look.color(cross))
  expect not look.tab.has_text(css(".outlook"), "The chart says")
}

test "tapping a waiting village addresses the parcel, and moves the red circle to its walking range" {
  look = look_from(:overhead)
  edge_of_range = Place { east: 1_400.0 - 400.0, north: -1_200.0 }
  expect not is_red(look.color(edge_of_range))
  tap_at(look, great_kettle)
  wait(1s)
  expect look.tab.is_enabled("Release for Great Kettle")
  expect is_red(look.color(edge_of_range))

  // Ashby has no mail today, and nobody lives in the crater.
  tap_at(look, Place { east: 100.0, north: 2_150.0 })
  tap_at(look, Place { east: 0.0, north: 0.0 })
  expect look.tab.is_enabled("Release for Great Kettle")
}

test "a drag turns the island and the chart's arrows, and picks nothing" {
  tab = look_from(:overhead).tab
  tab.point_at(css("canvas"), 378.0, 518.0)
  tab.pointer_down()
  tab.point_at(css("canvas"), 478.0, 518.0)
  tab.pointer_up()
  tab.point_at(css("canvas"), 100.0, 518.0)
  expect arrow(tab) == "rotate(281)"
  expect tab.attribute(css(".compass g"), "transform") == "rotate(-34)"
  expect tab.has_text(css(".wind-chart"), "The arrows have turned with the island.")
  expect tab.is_enabled("Release for Pumice Green")
  tab.click("Face north")
  wait(2s)
  expect arrow(tab) == "rotate(315)"
}

test "a touch that's interrupted picks nothing, and the next tap still works" {
  look = look_from(:overhead)
  (x, y) = look.pixel(great_kettle)
  look.tab.finger_down(css("canvas"), x, y)
  look.tab.cancel_touch()
  expect look.tab.is_enabled("Release for Pumice Green")
  look.tab.finger_down(css("canvas"), x, y)
  look.tab.finger_up()
  expect look.tab.is_enabled("Release for Great Kettle")
}

test "a pin marks where a lost parcel really came down" {
  look = look_from(:overhead)
  pin = Place { east: -1_964.0 - 52.0, north: -1_289.0 }
  look.tab.click("Fast flights")
  look.tab.click("Pencil in the route")
  expect not is_red(look.color(pin))
  look.tab.click("Release for Pumice Green")
  wait(5s)

  // This reads the pin just to the left of its number.
  expect is_red(look.color(pin))
}

test "the square is shaded out to the margin that the chart gives, and no farther" {
  look = look_from(:overhead)

  // The square reaches 566 m from the cross, so its west side is at -2,457.
  inside = Place { east: -2_430.0, north: -1_700.0 }
  outside = Place { east: -2_490.0, north: -1_700.0 }
  (shaded, clear) = (look.color(inside), look.color(outside))
  look.tab.click("Pencil in the route")
  wait(1s)
  expect look.color(inside).g > shaded.g + 5
  expect look.color(outside) == clear
}

test "the rings' thread marks where the wind has taken them, as far as they've risen" {
  look = look_from(:overhead)
  top = Place { east: 1_572.0, north: 1_152.0 }
  (at_900_meters, at_2700_meters) =
    (TestColor { r: 255, g: 208, b: 88, a: 255 }, TestColor { r: 208, g: 176, b: 255, a: 255 })

  // A ring spends 120 seconds in each layer.
  expect look.color(Place { east: -1_404.0, north: 816.0 }) == at_900_meters
  expect look.color(top) != at_2700_meters
  wait(6s)
  expect look.color(top) == at_2700_meters
}

test "a balloon's trail follows the real wind, as far as the balloon has gone" {
  look = look_from(:overhead)
  half_way = Place { east: -1_063.0, north: -769.0 }
  fourth_layer = TestColor { r: 227, g: 232, b: 98, a: 255 }
  look.tab.click("Release for Pumice Green")

  // It's half way up the fourth layer after 224 seconds, which is 2.8 real ones.
  wait(2s)
  expect look.color(half_way) != fourth_layer
  wait(2s)
  expect look.color(half_way) == fourth_layer
}

test "the arrow keys turn the island, as a drag does" {
  tab = open_game()
  tab.press_in(each(css("canvas"), "Face north"), "left")
  expect tab.attribute(css(".compass g"), "transform") == "rotate(-14)"
  expect arrow(tab) == "rotate(301)"
  for key in ["right", "up", "right"] { tab.press(key) }
  expect tab.attribute(css(".compass g"), "transform") == "rotate(14)"
}
