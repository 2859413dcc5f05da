import test_tabs { BoundingBox, css, wait }
import ./picture/lettering { Lettering }
import ./rules/villages { Village }
import ./test_helpers/looking { Look, Place, Reader, look_from, read_picture }
import ./test_helpers/playing { open_game, set_balloon }

with test_tabs, Lettering = Reader {}

// The rings pass 900 m at a known place, so where that's written shows how far the camera has
// pulled back. The writing is 22 pixels to its left.
fn zoom(look: Look) -> F64 {
  label = read_picture().first_where(it => it.text == "900") else panic("900 m is written")
  middle = look.width / 2.0
  (label.x + 22.0 - middle) / (look.pixel(Place { east: -1_404.0, north: 816.0 }).0 - middle)
}

test "the camera pulls back only as a balloon goes out to sea, so it can't give a landing away" {
  set_time_limit(120s)
  var look = look_from(:overhead)
  look.tab.click("Pencil in the route")
  set_balloon(look.tab, 900, 1, 9)
  look.tab.click("Release for Pumice Green")

  // It lands after 779 seconds, 3,573 m west of the crater. It's still well in view after 560.
  for _ in 0..7 {
    look.watch(1s)
    expect zoom(look).is_near(1.0, 0.001)
  }

  // The landing is kept 94% of the way to the edge, which is at 3,450 m, and only for a while.
  look.watch(4s)
  expect zoom(look).is_near(0.94 * 3_450.0 / 3_573.2, 0.002)
  look.watch(3s)
  expect zoom(look).is_near(1.0, 0.001)
}

test "before a release, the camera frames the chart's route, and not the real one" {
  var look = look_from(:overhead)
  set_balloon(look.tab, 900, 1, 9)
  look.watch(1s)

  // The rings' readings put the landing 3,365.5 m west of the crater.
  expect zoom(look).is_near(0.94 * 3_450.0 / 3_365.5, 0.002)
}

test "on a small phone that's held sideways, the red sign isn't hidden behind the news" {
  tab = open_game()
  tab.resize(640, 360)
  wait(2s)
  sign = read_picture().first_where(it => it.text == "✉ Pumice Green") else panic("it has a sign")
  expect sign.y + 8.0 < tab.bounding_box(css(".news")).y
}

test "in a window of any shape, each sign stands apart, on the canvas and clear of the news" {
  set_time_limit(300s)
  tab = open_game()
  for (width, height) in [
    (320, 480), (360, 640), (390, 800), (568, 320), (600, 960), (640, 360), (659, 400), (667, 375),
    (844, 390), (932, 430), (1_024, 768), (1_366, 600),
  ] {
    tab.resize(width, height)
    wait(2s)
    (canvas, news) = (tab.bounding_box(css("canvas")), tab.bounding_box(css(".news")))
    signs =
      read_picture().filter(it => Village.all.any(village => it.text.ends_with(village.title)))
    expect signs.size == 8 and not tab.overflows_horizontally(css("html"))
    for sign in signs {
      middle = BoundingBox {
        x: canvas.x + sign.x - 20.0,
        y: canvas.y + sign.y - 4.0,
        width: 40.0,
        height: 8.0,
      }

      expect middle.overlaps(canvas) and not middle.overlaps(news)
      expect signs.count(it => (it.x - sign.x).abs() < 40.0 and (it.y - sign.y).abs() < 8.0) == 1
    }
  }
}
