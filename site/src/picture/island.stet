// The island itself: its shore, its fields and roads, and the volcano.
import browser
import math { tau }
import ../rules/balloon
import ../rules/villages { Village }
import ./backdrop { sea_level }
import ./brush { Brush }
import ./camera { Point, point_at, toward }
import ./color { hex }
import ./props
import ./terrain { contours, rim }

const coast_points = 144
const volcano_sides = 20

pub fn draw_ground(brush: Brush) {
  brush.shape(coast(560.0, sea_level), "rgb(110 220 215 / 0.2)")
  brush.shape(coast(340.0, sea_level), "rgb(130 230 215 / 0.4)")
  brush.shape(coast(170.0, sea_level), "rgb(255 255 255 / 0.65)")
  brush.shape(coast(110.0, sea_level), "#f3dfae")

  // The cliffs are a stack of slices, which looks right from every side.
  for up in [-75.0, -50.0, -25.0] { brush.shape(coast(0.0, up), "#a9825a") }
  brush.shape(coast(0.0, 0.0), "#9ccb6b")
  brush.shape(coast(-620.0, 0.0), "#8fc365")
  brush.shape(coast(-1_500.0, 0.0), "#80b75f")
  for village in Village.all { draw_fields(brush, village) }
  draw_roads(brush)
}

fn coast(meters_out: F64, up: F64) -> List<Point> {
  List.filled_by(coast_points, i => {
    bearing = F64(i) * tau / F64(coast_points)
    toward(bearing, terrain.coast_distance(bearing) + meters_out).at_height(up)
  })
}

// Each village has strips of crops on one side.
fn draw_fields(brush: Brush, village: Village) {
  center = point_at(village.spot)
  bearing = center.east.atan2(center.north) + (if village == :great_kettle { 1.9 } else { -1.9 })
  (along, across) = (toward(bearing, 330.0), toward(bearing + tau / 4.0, 130.0))
  for i, crop in ["#dcd275", "#b4d474", "#e6c566", "#a9cf6d"] {
    corner = center + along * (1.25 + 0.12 * F64(i % 2)) + across * (F64(i) - 2.0)
    brush.shape([corner, corner + along, corner + along + across, corner + across], crop)
  }
}

fn draw_roads(brush: Brush) {
  stops = Village.all.map(village => point_at(village.spot))
  for i, stop in stops { draw_road(brush, stop, stops[(i + 1) % stops.size]) }
  draw_road(brush, point_at(balloon.post_office), point_at(Village.gull_quay.spot))
  for stop in stops { brush.disc(stop, 120.0, "#ecdfb4") }
  brush.disc(point_at(balloon.post_office), 110.0, "#ecdfb4")
}

fn draw_road(brush: Brush, from: Point, to: Point) {
  way = to - from
  sideways = Point { east: way.north, north: -way.east } * 0.06
  bends =
    List.filled_by(17, i => from + way * (F64(i) / 16.0) + sideways * (F64(i) * tau / 16.0).sin())
  brush.line(bends, "#e4d7a6", 30.0 * brush.lens.scale)
}

// Whatever stands up is drawn from the back to the front, with the volcano in its turn.
pub fn draw_standing(brush: Brush) {
  standing = terrain.props.sorted_by(prop => -brush.lens.depth(prop.at).to_int_clamped())
  in_front = standing.partition_point(prop => brush.lens.depth(prop.at) > 0.0)
  for prop in standing[..in_front] { props.draw(brush, prop) }
  draw_volcano(brush)
  for prop in standing[in_front..] { props.draw(brush, prop) }
}

pub fn draw_moving(brush: Brush, seconds: F64) {
  for prop in terrain.props { props.draw_moving(brush, prop, seconds) }
  brush.disc(Point { up: rim.up }, 92.0 + 12.0 * (seconds * 2.0).sin(), "#ffab40")
}

fn draw_volcano(brush: Brush) {
  for band, rock in [hex(0x7c9a58), hex(0x86705f), hex(0x6b5652)] {
    for side in 0..volcano_sides {
      // The light comes from the southeast, and each ridge catches a little more of it.
      light = 1.02 + 0.2 * (F64(side) * tau / F64(volcano_sides) - 2.0).cos() + 0.07 * F64(side % 2)
      (left, right) = (crag(band + 1, side + 1), crag(band, side))
      brush.face([crag(band, side + 1), right, left], (rock * light).css())
      brush.face([right, crag(band + 1, side), left], (rock * (light + 0.04)).css())
    }
  }

  brush.shape(List.filled_by(volcano_sides, side => crag(3, side)), "#40302f")
  brush.disc(Point { up: rim.up }, 140.0, "#c8452a")
}

// A corner of the volcano's surface. Ridges and gullies take turns.
fn crag(contour: Int, side: Int) -> Point {
  turn = F64(side % volcano_sides)
  roughness = 1.0 + 0.05 * F64(side % 2) + 0.035 * (turn * 2.3 + F64(contour) * 1.7).sin()
  toward(turn * tau / F64(volcano_sides), contours[contour].radius * roughness)
    .at_height(contours[contour].up)
}
