// The heights that are written along the rings' thread, each beside a dot at the top of its layer.
import browser
import ../rules/wind { Layer, meters_per_layer }
import ./brush { Brush }
import ./camera { Lens, Patch, Pixel }
import ./color
import ./route { Segment }

// Any label fits in this many pixels, with its outline. Two labels may be just that close, since
// leaving one out costs more than a tight fit.
const label_width = 38.0
const label_height = 13.0

// A sign or a button would hide a label's edge, and a label can move away from one. So there it
// keeps a margin.
const clear_width = label_width + 4.0
const clear_height = label_height + 3.0

// How far a label's middle is from its dot. Sideways, that puts its margin just past the dot's
// middle, and up or down it's about half a label.
const sideways_offset = clear_width / 2.0 + 1.0
const upright_offset = 7.0

// A leader runs under the figures, which reach about this far from a label's middle.
const underline_reach = 16.0

// `label` is the middle of the writing, or none if that's left out.
pub data Height { layer: Layer, dot: Pixel, label: Pixel?, has_slid: Bool }

// One for each layer that the first ring has risen right through, from the lowest up. A label that
// would run into a sign or a button is moved clear. It's left out if that slides it off the canvas,
// or if it would run into a lower height's. Its dot always stays.
pub fn place(lens: Lens, climbed: [Segment], buttons: [Patch], signs: [Patch]) -> List<Height> {
  obstacles = buttons + signs
  var placed = List<Height>()
  for segment in climbed {
    dot = lens.pixel(segment.to)
    wanted = beside(dot, lens, signs, obstacles)
    label = clear_of(obstacles, wanted)
    has_slid = label != wanted
    is_left_out = (has_slid and label.x < clear_width / 2.0) or crowds(placed, label)
    placed.push(Height {
      layer: segment.layer,
      dot,
      label: if is_left_out { none } else { label },
      has_slid,
    })
  }

  placed
}

// A label goes on the side of its dot that's away from the volcano, and a little above it. It goes
// below if a sign is in the way above, and no sign or button is below.
fn beside(dot: Pixel, lens: Lens, signs: [Patch], obstacles: [Patch]) -> Pixel {
  side = if dot.x < lens.center.x { -1.0 } else { 1.0 }
  above = Pixel { x: dot.x + side * sideways_offset, y: dot.y - upright_offset }
  below = Pixel { ..above, y: dot.y + upright_offset }
  if runs_into(signs, above) and not runs_into(obstacles, below) { below } else { above }
}

// Slides a label until it's clear of every sign and button. The buttons are in the top right
// corner, so it always goes left, even from a sign.
fn clear_of(obstacles: [Patch], label: Pixel) -> Pixel {
  var moved = label
  while runs_into(obstacles, moved) { moved.x -= 1.0 }
  moved
}

fn runs_into(patches: [Patch], label: Pixel) -> Bool {
  patches.any(it => it.overlaps(Patch { middle: label, width: clear_width, height: clear_height }))
}

fn crowds(lower: [Height], label: Pixel) -> Bool {
  lower.any(it => {
    it.label is some(other)
      and (other.x - label.x).abs() < label_width
      and (other.y - label.y).abs() < label_height
  })
}

pub fn draw(brush: Brush, placed: [Height]) {
  for height in placed {
    tint = color.layer_colors[height.layer]
    brush.dot(height.dot, 3.0, tint)
    label = height.label else continue
    if height.has_slid { draw_leader(brush, height.dot, label, tint) }
    brush.label(((height.layer + 1) * meters_per_layer).with_commas(), label)
  }
}

// Underlines a label that has slid, and ties it to its dot.
fn draw_leader(brush: Brush, dot: Pixel, label: Pixel, tint: Str) {
  brush.pen.begin_path()
  brush.pen.move_to(label.x - underline_reach, dot.y)
  brush.pen.line_to(dot.x, dot.y)
  brush.stroke(tint, 1.0)
}
