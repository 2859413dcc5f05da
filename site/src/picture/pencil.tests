import test_tabs { wait }
import ../test_helpers/looking {
  Angle, Look, Place, Reader, first_balloon, is_ink, look_from, parcel_at, post_office,
  read_picture, real_winds,
}
import ../test_helpers/playing { set_balloon }
import ./lettering { Lettering }

with test_tabs, Lettering = Reader {}

// What the rings say of Day 1's four lowest layers. They never show the first, so it's a calm.
const charted_winds: List<(F64, F64)> = [(0.0, 0.0), (-4.5, 4.5), (-7.5, 1.5), (0.0, -9.0)]

// The route is dashed, so this looks along the next 14 seconds of it.
fn is_penciled(look: Look, winds: [(F64, F64)], from: F64) -> Bool {
  List
    .filled_by(8, i => parcel_at(winds, first_balloon, from + 2.0 * F64(i)))
    .any(place => [-0.5, 0.5].any(right => is_ink(look.color(place, right: right))))
}

test "the penciled route follows the chart's wind, and not the real one" {
  set_time_limit(120s)
  var look = look_from(each(Angle.overhead, :side))

  // These times are in the third and fourth layers, up and then down. From above, the two routes
  // are well apart there.
  times = [150.0, 225.0, 285.0, 350.0]
  for from in times {
    expect is_penciled(look, charted_winds, from)
    if look.angle == :overhead { expect not is_penciled(look, real_winds, from) }
  }

  look.tab.click("Pencil in the route")
  look.watch(500ms)
  for from in times { expect not is_penciled(look, charted_winds, from) }
}

test "the route goes straight up through each uncharted layer, past a question mark" {
  var look = look_from(:side)
  set_balloon(look.tab, 2_100, 9, 1)
  look.watch(500ms)

  // The first ring has now been through 1,800 m, but not 2,100 m.
  [low, high] = read_picture().filter(it => it.text == "?") else panic("two layers are uncharted")
  expect look.pixels_between(low, Place { ..post_office, up: 600.0 }) < 2.0

  // By the rings' readings, it has drifted 44, 46, 48, 50 and 52 seconds in the layers between.
  expect look.pixels_between(high, Place { east: -184.0, north: -1_430.0, up: 3_272.5 }) < 2.0
  look.watch(1500ms)
  expect read_picture().filter(it => it.text == "?") == [low]
}

test "the cross and all four sides of its square lie on the ground, from any angle" {
  set_time_limit(120s)
  look = look_from(each(Angle.overhead, :side, :turned))
  cross = parcel_at(charted_winds, first_balloon, 549.0)
  expect is_ink(look.color(cross))

  // The square reaches 566 m from the cross. Its sides and a corner are read clear of the signs.
  sides = [(-1.0, -0.5), (-0.4, 1.0), (1.0, 0.7), (0.3, -1.0), (1.0, 1.0)]
  (inside, outside) = (around(cross, sides, 530.0), around(cross, sides, 620.0))
  (shaded, clear) = (inside.map(it => look.color(it)), outside.map(it => look.color(it)))

  // The clock all but stands still, so only what's penciled changes.
  look.tab.click("Pencil in the route")
  wait(1ms)
  for i, place in inside { expect look.color(place).g > shaded[i].g + 4 }
  expect outside.map(it => look.color(it)) == clear
}

fn around(middle: Place, sides: [(F64, F64)], meters: F64) -> List<Place> {
  sides.map(((east, north)) => Place {
    east: middle.east + east * meters,
    north: middle.north + north * meters,
  })
}
