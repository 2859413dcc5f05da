// The trees, buildings and boats. They're drawn far larger than life, like pieces on a board.
import browser
import math { tau }
import ./brush { Brush }
import ./camera { Pixel, Point, toward }
import ./color { Color, hex }
import ./terrain { Prop }

const shadow = "rgb(30 60 40 / 0.2)"
const roofs = [hex(0xd3593c), hex(0xe08a45), hex(0x4a76a8), hex(0xb9483f)]

pub fn draw(brush: Brush, prop: Prop) {
  match prop.kind {
    :tree => draw_tree(brush, prop)
    :pine => draw_pine(brush, prop)
    :house => {
      roof = roofs[(prop.variety * 97.0).to_int_clamped(0, 97) % roofs.size]
      draw_house(brush, prop.at, prop.variety * tau, 62.0, roof)
    }
    :post_office => draw_house(brush, prop.at, 1.3, 105.0, hex(0xd3402f))
    :lighthouse => draw_tower(
      brush,
      prop.at,
      [color.paper, color.post_red, color.paper, color.post_red],
      "#ffe28a",
    )
    :windmill => draw_tower(brush, prop.at, ["#d9c7a5", "#efe2c6"], "#8a4b38")
    :boat => {}
  }
}

// The parts that are painted afresh in each frame.
pub fn draw_moving(brush: Brush, prop: Prop, seconds: F64) {
  if prop.kind == :windmill { draw_sails(brush, prop.at.at_height(224.0), seconds) }
  if prop.kind == :boat { draw_boat(brush, prop, seconds) }
}

fn draw_tree(brush: Brush, tree: Prop) {
  size = 48.0 + 30.0 * tree.variety
  leaves = hex(0x3f8a4c).mix(hex(0x6aa646), tree.variety)
  crown = brush.lens.pixel(tree.at.at_height(size * 1.4))
  radius = size * brush.lens.scale
  brush.disc(tree.at + Point { east: -30.0 }, size * 1.1, shadow)
  brush.dot(crown, radius, leaves.css())
  brush.dot(
    Pixel { x: crown.x + radius * 0.25, y: crown.y - radius * 0.25 },
    radius * 0.6,
    (leaves * 1.18).css(),
  )
}

fn draw_pine(brush: Brush, pine: Prop) {
  size = 44.0 + 22.0 * pine.variety
  needles = hex(0x27664a).mix(hex(0x3a7d4f), pine.variety).css()
  foot = brush.lens.pixel(pine.at)
  brush.disc(pine.at + Point { east: -30.0 }, size * 1.1, shadow)
  brush.disc(pine.at, size, needles)
  brush.trace([pine.at.at_height(size * 4.0)])
  brush.pen.line_to(foot.x - size * brush.lens.scale, foot.y)
  brush.pen.line_to(foot.x + size * brush.lens.scale, foot.y)
  brush.fill(needles)
}

fn draw_house(brush: Brush, at: Point, bearing: F64, size: F64, roof: Color) {
  brush.disc(at + Point { east: -size * 0.5 }, size * 1.6, shadow)
  (eaves, ridge) = (Point { up: size * 1.2 }, Point { up: size * 2.1 })

  // Each half of the house has a gable, a long wall and one slope of the roof.
  for half in [0.0, 0.5] {
    along = toward(bearing + half * tau, size * 1.25)
    across = toward(bearing + (half + 0.25) * tau, size * 0.85)
    (back, front, beyond) = (at - along + across, at + along + across, at + along - across)
    brush.face([front, beyond, beyond + eaves, at + along + ridge, front + eaves], "#e6d8bd")
    brush.face([back, front, front + eaves, back + eaves], color.paper)
    brush.face(
      [back + eaves, front + eaves, at + along + ridge, at - along + ridge],
      (roof * (1.0 - 0.3 * half)).css(),
    )
  }
}

// A tower is a stack of discs, which narrows as it rises.
fn draw_tower(brush: Brush, at: Point, bands: [Str], cap: Str) {
  brush.disc(at + Point { east: -50.0 }, 110.0, shadow)
  slices = bands.size * 6
  for i in 0..slices {
    brush.disc(at.at_height(F64(i) * 17.0), 76.0 - F64(i) * 1.3, bands[i / 6])
  }

  top = at.at_height(F64(slices) * 17.0 + 20.0)
  brush.dot(brush.lens.pixel(top), 48.0 * brush.lens.scale, cap)
}

fn draw_sails(brush: Brush, hub: Point, seconds: F64) {
  for blade in 0..4 {
    angle = seconds * 0.7 + F64(blade) * tau / 4.0
    reach = Point { east: angle.cos(), up: angle.sin() } * 190.0
    brush.line([hub, hub + reach], "#6d4a35", 10.0 * brush.lens.scale)
    brush.line([hub + reach * 0.45, hub + reach], color.paper, 36.0 * brush.lens.scale)
  }
}

fn draw_boat(brush: Brush, boat: Prop, seconds: F64) {
  at = boat.at + Point { up: 10.0 * (seconds * 1.3 + boat.variety * 9.0).sin() }
  bow = toward(1.0 + boat.variety, 100.0)
  brush.line([at - bow, at + bow], "#7a4630", 52.0 * brush.lens.scale)
  deck = at + Point { up: 45.0 }
  brush.shape(
    [
      deck + toward(4.9 + boat.variety, 130.0),
      deck + bow * 0.7,
      deck + bow * 0.3 + Point { up: 230.0 },
    ],
    color.paper,
  )
}
