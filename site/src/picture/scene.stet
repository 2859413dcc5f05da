// Puts the whole picture together, from the back to the front.
import browser
import ./backdrop
import ./brush { Brush }
import ./camera { Camera }
import ./island
import ./mail
import ./pencil
import ../rules/forecast { Forecast }
import ./signs
import ../rules/balloon { Settings }
import ../rules/villages { Village }
import ./steam
import ../rules/day { Day }

// `now` is the day's clock with its fraction of a second. `seconds` is real time, which moves only
// the things that are for show.
pub data Scene {
  camera: Camera,
  evening: F64,
  now: F64,
  seconds: F64,
  address: Village?,
  settings: Settings,
  forecast: Forecast?,
}

pub fn paint(canvas: HTMLCanvasElement, today: Day, scene: Scene) {
  pen = canvas.get_context("2d") else return
  (width, height) = (F64(canvas.client_width), F64(canvas.client_height))
  if width == 0.0 or height == 0.0 { return }
  sharpen(canvas, pen, width, height)

  brush = Brush { pen, lens: scene.camera.lens(width, height) }
  backdrop.draw(brush, scene.evening, scene.seconds)
  island.draw_ground(brush, scene.seconds)
  standings =
    Village.all.map(village => (village, signs.standing_of(village, today, scene.address)))
  for (village, standing) in standings { signs.draw_range(brush, village, standing) }
  if scene.forecast is some(expected) { pencil.draw_square(brush, expected) }
  steam.draw_shadows(brush, today.ring, scene.now)
  island.draw_standing(brush, scene.seconds)
  steam.draw(brush, today.ring, scene.now)
  for (village, standing) in standings { signs.draw_sign(brush, village, standing) }
  if scene.forecast is some(expected) {
    if today.aloft() is none {
      pencil.draw_route(brush, expected, today.chart(), scene.seconds)
    }

    pencil.draw_cross(brush, expected)
  }

  if today.aloft() is some(flight) {
    mail.draw_flight(brush, flight, scene.now, scene.seconds)
  } else if not today.is_over() {
    mail.draw_tethered(brush, scene.settings.lift, scene.seconds)
  }
}

// Gives the canvas a pixel for each of the screen's, and lets the pen work in CSS pixels.
fn sharpen(canvas: HTMLCanvasElement, pen: CanvasRenderingContext2D, width: F64, height: F64) {
  ratio = min(window.device_pixel_ratio, 2.0)
  (across, down) = ((width * ratio).to_int_clamped(), (height * ratio).to_int_clamped())
  if canvas.width != across or canvas.height != down {
    canvas.width = across
    canvas.height = down
  }

  pen.set_transform(ratio, 0, 0, ratio, 0, 0)
  pen.line_cap = :round
  pen.line_join = :round
  pen.text_align = :center
  pen.text_baseline = :middle
}
