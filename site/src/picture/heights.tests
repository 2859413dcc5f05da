import test_tabs
import ../test_helpers/looking { Angle, Reader, is_steam, look_from, read_picture, ring_at }
import ./camera { Camera, Point, overhead_pitch }
import ./lettering { Lettering }

// The whole pixels of each label, for dots at these pixels of a map that's 690 wide and 720 high.
fn labels_for(dots: [(F64, F64)], buttons: [Patch], signs: [Patch]) -> List<(F64, F64)?> {
  climbed = dots.map(((x, y)) => {
    top = Point { east: (x - 345.0) * 10.0, north: (360.0 - y) * 10.0 }
    Segment { from: top, to: top, layer: 1, is_rising: true }
  })

  lens = Camera { pitch: overhead_pitch }.lens(690.0, 720.0)
  place(lens, climbed, buttons, signs)
    .map(height => height.label.map(it => (it.x.round(), it.y.round())))
}

fn patch(x: F64, y: F64, width: F64, height: F64) -> Patch {
  Patch { middle: Pixel { x, y }, width, height }
}

test "a label goes below its dot for a sign, and slides left if that's no help or for a button" {
  dots = [(500.0, 100.0)]
  (shallow, deep) = (patch(530.0, 85.0, 41.0, 19.0), patch(530.0, 100.0, 41.0, 19.0))
  expect labels_for(dots, [], []) == [(522.0, 93.0)]
  expect labels_for(dots, [], [shallow]) == [(522.0, 107.0)]
  expect labels_for(dots, [], [deep]) == [(488.0, 93.0)]
  expect labels_for(dots, [shallow], []) == [(488.0, 93.0)]
}

test "a label is left out if it would slide off the canvas, or run into a lower one that's written" {
  expect labels_for([(70.0, 100.0)], [], [patch(60.0, 100.0, 41.0, 19.0)]) == [none]
  expect labels_for([(100.0, 100.0), (137.0, 112.0), (139.0, 112.0)], [], [])
    == [(78.0, 93.0), none, (117.0, 105.0)]
}

test "each height is written where the rings reach it, and not until one has"
    with test_tabs, Lettering = Reader {} {
  set_time_limit(120s)

  // From these two angles, no height is left out for running into another.
  var look = look_from(each(Angle.overhead, :turned))
  all_heights: List<Text> = ["600", "900", "1,200", "1,500", "1,800", "2,100", "2,400", "2,700"]

  // The first ring is 580 seconds old, then 820 and then gone. It takes 120 to cross a layer.
  for reached in [4, 6, 8] {
    labels = read_picture().filter(it => it.text[0].is_digit())
    expect labels.map(it => it.text) == all_heights[..reached]
    for i, label in labels {
      expect look.pixels_between(label, ring_at(120.0 * F64(i + 1))) < 25.0
    }

    look.watch(3s)
  }
}

test "the page's own lettering paints a height in white" with test_tabs {
  var look = look_from(:side)
  top = ring_at(960.0)
  across = List.filled_by(24, i => 10.0 + F64(i))
  expect not across.any(right => is_steam(look.color(top, right: right, above: 7.0)))

  // No ring is near the top just now.
  look.watch(5s)
  expect across.any(right => is_steam(look.color(top, right: right, above: 7.0)))
}
