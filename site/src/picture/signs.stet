// Each village's name, and how far its people will walk.
import browser
import ../rules/day { Day }
import ../rules/villages { Village, walking_meters }
import ./brush { Brush }
import ./camera { Lens, Patch, Pixel, point_at }
import ./color

pub table Standing | background: Str        | text: Str | icon: Str {
  addressed        | color.post_red         | "white"   | "✉ "
  waiting          | color.paper            | color.ink | "✉ "
  served           | color.post_green       | "white"   | "✓ "
  no_mail          | "rgb(28 52 88 / 0.45)" | "white"   | ""
}

pub fn standing_of(village: Village, today: Day, address: Village?) -> Standing {
  if village == address { return :addressed }
  if today.is_served(village) { return :served }
  if today.waiting().has(village) { :waiting } else { :no_mail }
}

pub fn draw_range(brush: Brush, village: Village, standing: Standing) {
  center = point_at(village.spot)
  brush.disc(
    center,
    F64(walking_meters),
    "rgb(255 250 225 / {if standing == :no_mail { 0.12 } else { 0.3 }})",
  )
  match standing {
    :no_mail => brush.stroke("rgb(255 255 255 / 0.5)", 1.0)
    :addressed => brush.stroke(standing.background, 2.5)
    :waiting | :served => brush.stroke(standing.background, 1.5)
  }
}

// A sign stands on the seaward side of its village, where it hides the least.
fn sign_place(lens: Lens, village: Village) -> Pixel {
  middle = lens.pixel(point_at(village.spot))
  outward = (middle.x - lens.center.x).atan2((middle.y - lens.center.y) / lens.ground_squash)
  range = F64(walking_meters) * lens.scale
  Pixel {
    x: (middle.x + outward.sin() * (range + 30.0)).clamp(54.0, max(lens.width - 54.0, 54.0)),
    y: middle.y
      + outward.cos().sign() * (range * lens.ground_squash * outward.cos().abs().sqrt() + 14.0),
  }
}

// A sign's board, as it's painted.
pub data Sign { village: Village, board: Patch }

pub fn place_signs(brush: Brush, today: Day, address: Village?) -> List<Sign> {
  wanted = Village.all.map(it => measure_sign(brush, it, standing_of(it, today, address)))
  spread_out(wanted, brush.lens.height)
}

pub fn draw_signs(brush: Brush, placed: [Sign], today: Day, address: Village?) {
  for sign in placed {
    draw_sign(brush, sign, standing_of(sign.village, today, address))
  }
}

fn letter_size(lens: Lens, standing: Standing) -> F64 {
  if lens.width < 520.0 or standing == :no_mail { 10.0 } else { 12.0 }
}

fn font(size: F64) -> Text { "600 {size}px system-ui, sans-serif" }

fn measure_sign(brush: Brush, village: Village, standing: Standing) -> Sign {
  size = letter_size(brush.lens, standing)
  brush.pen.font = font(size)
  width = brush.pen.measure_text(standing.icon + village.title).width + 12.0
  Sign {
    village,
    board: Patch { middle: sign_place(brush.lens, village), width, height: size + 7.0 },
  }
}

// A sign that would overlap one above it moves down. If that takes it off the canvas, it comes
// back, and those above make way.
fn spread_out(wanted: [Sign], canvas_height: F64) -> List<Sign> {
  var signs = wanted.sorted_by(it => it.board.middle.y.to_int_clamped())
  for i in 0..signs.size {
    var top = 0.0
    for above in signs[..i] {
      if share_a_column(above, signs[i]) { top = max(top, above.board.middle.y + above.reach()) }
    }

    signs[i].board.middle.y = max(signs[i].board.middle.y, top + signs[i].reach())
  }

  for i in reverse 0..signs.size {
    var bottom = canvas_height
    for below in signs[i + 1..] {
      if share_a_column(below, signs[i]) {
        bottom = min(bottom, below.board.middle.y - below.reach())
      }
    }

    signs[i].board.middle.y = min(signs[i].board.middle.y, bottom - signs[i].reach())
  }

  signs
}

// How far above and below its middle a sign needs to have clear.
fn Sign.reach(self) -> F64 { @board.height / 2.0 + 1.0 }

fn share_a_column(a: Sign, b: Sign) -> Bool {
  (a.board.middle.x - b.board.middle.x).abs() <= (a.board.width + b.board.width) / 2.0
}

fn draw_sign(brush: Brush, sign: Sign, standing: Standing) {
  Patch { middle, width, height } = sign.board
  brush.pen.begin_path()
  brush.pen.round_rect(middle.x - width / 2.0, middle.y - height / 2.0, width, height, 4.0)
  brush.fill(standing.background)
  brush.write(
    standing.icon + sign.village.title,
    Pixel { x: middle.x, y: middle.y + 0.5 },
    font(letter_size(brush.lens, standing)),
    standing.text,
  )
}

// The village whose sign a tap is on, or else the one that would get a parcel that landed there.
pub fn village_at(lens: Lens, painted: [Sign], tap: Pixel) -> Village? {
  touched = Patch { middle: tap }
  if painted.first_where(it => it.board.overlaps(touched)) is some(sign) { return sign.village }
  if villages.finder_of(lens.spot_under(tap)) is some(finder) { return finder }

  // Houses stand up out of their circle and a finger is blunt, so a near miss counts too.
  nearest = try painted.min_by(sign => pixels_from(lens, sign, tap).to_int_clamped())
  if pixels_from(lens, nearest, tap) > max(F64(walking_meters) * lens.scale, 24.0) { return none }
  nearest.village
}

fn pixels_from(lens: Lens, sign: Sign, tap: Pixel) -> F64 {
  min(tap.distance(lens.pixel(point_at(sign.village.spot))), tap.distance(sign.board.middle))
}
