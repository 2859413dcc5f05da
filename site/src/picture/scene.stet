// Puts the whole picture together, from the back to the front.
import browser
import ../rules/balloon { Settings }
import ../rules/day { Day }
import ../rules/forecast { Forecast }
import ../rules/villages { Village }
import ./backdrop
import ./brush { Brush }
import ./camera { Camera, Patch }
import ./heights
import ./island
import ./landings
import ./mail
import ./pencil
import ./route
import ./sheet { Sheet }
import ./signs { Sign }
import ./steam

// `now` is the day's clock with its fraction of a second. `seconds` is real time, which moves only
// the things that are for show. `buttons` are those that lie over the canvas.
pub data Scene {
  camera: Camera,
  evening: F64,
  now: F64,
  seconds: F64,
  address: Village?,
  settings: Settings,
  forecast: Forecast?,
  buttons: List<Patch>,
}

// The scenery is on two sheets, so that the walking ranges and the shadows can go between them.
pub type Easel { canvas: HTMLCanvasElement, ground: Sheet, standing: Sheet }

pub fn Easel.new(canvas: HTMLCanvasElement) -> Easel {
  Easel { canvas, ground: Sheet(), standing: Sheet() }
}

// Returns the signs that it painted, so that a tap can be matched to one.
pub fn Easel.paint(edit self, today: Day, scene: Scene) -> List<Sign> {
  (width, height) = (F64(@canvas.client_width), F64(@canvas.client_height))
  if width == 0.0 or height == 0.0 { return [] }
  painter = brush.for_canvas(@canvas, scene.camera.lens(width, height)) else return []

  backdrop.draw(painter, scene.evening, scene.seconds)
  @ground.show(painter, own => island.draw_ground(own))
  draw_ranges_and_shadows(painter, today, scene)
  @standing.show(painter, own => island.draw_standing(own))
  island.draw_moving(painter, scene.seconds)
  if scene.forecast is some(expected) { pencil.draw_square(painter, expected) }
  if not today.is_flying() and today.landed().last() is some(flight) {
    mail.draw_faded_trail(painter, flight)
  }

  placed = signs.place_signs(painter, today, scene.address)
  draw_steam_and_heights(painter, today, scene, placed.map(it => it.board))
  signs.draw_signs(painter, placed, today, scene.address)
  draw_post(painter, today, scene)
  placed
}

fn draw_ranges_and_shadows(painter: Brush, today: Day, scene: Scene) {
  for village in Village.all {
    signs.draw_range(painter, village, signs.standing_of(village, today, scene.address))
  }

  steam.draw_shadows(painter, today.first_ring(), scene.now)
}

fn draw_steam_and_heights(painter: Brush, today: Day, scene: Scene, boards: [Patch]) {
  ring = today.first_ring()
  thread = route.traveled(ring.stretches, scene.now)
  steam.draw_thread(painter, thread)
  steam.draw_rings(painter, ring, scene.now)
  climbed = thread[..ring.stretches.count(it => F64(it.ends_at) <= scene.now)]
  heights.draw(painter, heights.place(painter.lens, climbed, scene.buttons, boards))
}

fn draw_post(painter: Brush, today: Day, scene: Scene) {
  for i, flight in today.landed() { landings.draw_pin(painter, flight, i + 1, scene.now) }
  if scene.forecast is some(expected) {
    if not today.is_flying() {
      pencil.draw_route(painter, expected, today.chart(), scene.seconds)
    }

    pencil.draw_cross(painter, expected)
  }

  for flight in today.landed() { landings.draw_arrival(painter, flight, scene.now) }
  if today.aloft() is some(flight) {
    mail.draw_flight(painter, flight, scene.now, scene.seconds)
  } else if not today.is_over() {
    mail.draw_tethered(painter, scene.settings.lift, scene.seconds)
  }
}
