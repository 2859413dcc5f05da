// Each village's name, and how far its people will walk.
import browser
import ../rules/day { Day }
import ../rules/villages { Village, walking_meters }
import ./brush { Brush }
import ./camera { Lens, Pixel, point_at }
import ./color

pub table Standing | background: Str        | text: Str | mark: Str {
  addressed        | color.post_red         | "white"   | "✉ "
  waiting          | color.paper            | color.ink | "✉ "
  served           | color.post_green       | "white"   | "✓ "
  no_mail          | "rgb(28 52 88 / 0.45)" | "white"   | ""
}

pub fn standing_of(village: Village, today: Day, address: Village?) -> Standing {
  if village == address { return :addressed }
  if today.is_served(village) { return :served }
  if today.waiting().has(village) { :waiting } else { :no_mail }
}

pub fn draw_range(brush: Brush, village: Village, standing: Standing) {
  center = point_at(village.spot)
  brush.disc(
    center,
    F64(walking_meters),
    "rgb(255 250 225 / {if standing == :no_mail { 0.12 } else { 0.3 }})",
  )
  match standing {
    :no_mail => brush.stroke("rgb(255 255 255 / 0.5)", 1.0)
    :addressed => brush.stroke(standing.background, 2.5)
    :waiting | :served => brush.stroke(standing.background, 1.5)
  }
}

// A sign stands on the seaward side of its village, where it hides the least.
fn sign_place(lens: Lens, village: Village) -> Pixel {
  middle = lens.pixel(point_at(village.spot))
  outward = (middle.x - lens.center.x).atan2((middle.y - lens.center.y) / lens.ground_squash)
  range = F64(walking_meters) * lens.scale
  Pixel {
    x: (middle.x + outward.sin() * (range + 30.0)).clamp(54.0, max(lens.width - 54.0, 54.0)),
    y: middle.y
      + outward.cos().sign() * (range * lens.ground_squash * outward.cos().abs().sqrt() + 14.0),
  }
}

// A sign's board, as it's painted.
pub data Sign { village: Village, place: Pixel, width: F64, height: F64 }

fn Sign.covers(self, pixel: Pixel) -> Bool {
  (pixel.x - @place.x).abs() <= @width / 2.0 and (pixel.y - @place.y).abs() <= @height / 2.0
}

pub fn draw_sign(brush: Brush, village: Village, standing: Standing) -> Sign {
  place = sign_place(brush.lens, village)
  title = standing.mark + village.title
  size = if brush.lens.width < 520.0 or standing == :no_mail { 10.0 } else { 12.0 }
  font = "600 {size}px system-ui, sans-serif"
  brush.pen.font = font
  (width, height) = (brush.pen.measure_text(title).width + 12.0, size + 7.0)
  brush.pen.begin_path()
  brush.pen.round_rect(place.x - width / 2.0, place.y - height / 2.0, width, height, 4.0)
  brush.fill(standing.background)
  brush.write(title, Pixel { x: place.x, y: place.y + 0.5 }, font, standing.text)
  Sign { village, place, width, height }
}

// The village whose sign a tap is on, or else the one that would get a parcel that landed there.
// `painted` runs from the back to the front.
pub fn village_at(lens: Lens, painted: [Sign], tap: Pixel) -> Village? {
  if painted.last_where(sign => sign.covers(tap)) is some(sign) { return sign.village }
  if villages.finder_of(lens.spot_under(tap)) is some(finder) { return finder }

  // Houses stand up out of their circle and a finger is blunt, so a near miss counts too.
  nearest = try Village.all.min_by(village => pixels_from(lens, village, tap).to_int_clamped())
  if pixels_from(lens, nearest, tap) > max(F64(walking_meters) * lens.scale, 24.0) { return none }
  nearest
}

fn pixels_from(lens: Lens, village: Village, tap: Pixel) -> F64 {
  min(tap.distance(lens.pixel(point_at(village.spot))), tap.distance(sign_place(lens, village)))
}
