// The canvas, and the controls that lie over it.
import browser
import icons { Icon }
import extra/gestures
import ../clock
import ../game
import ../picture/camera { Patch, Pixel }
import ../picture/scene { Easel, Scene }
import ../picture/signs { Sign }
import ../preferences
import ../saved_game { Trouble }
import ../viewpoint
import ../words

// An arrow key turns the island as far as a drag across a tenth of this many pixels.
const key_frame = 400.0

table warning(trouble: Trouble) -> Str {
  :unreadable => "Your saved game couldn't be read, so this is Day 1."
  :unsaved    => "This game isn't being saved."
}

var pointers = gestures.Pointers.new()
var painted_signs: List<Sign> = []

fn animate(canvas: HTMLCanvasElement) {
  var easel = Easel(canvas), evening = game.evening
  var last_frame = await Window.next_frame()
  loop {
    @painted_signs = easel.paint(game.today, Scene {
      camera: viewpoint.camera,
      evening,
      now: clock.now,
      seconds: last_frame / 1000.0,
      address: game.address,
      settings: game.settings,
      forecast: game.penciled,
      buttons: buttons_over(canvas),
    })

    frame = await Window.next_frame()
    seconds = (frame - last_frame) / 1000.0
    last_frame = frame
    viewpoint.glide(
      seconds,
      max(F64(canvas.client_width), 1.0),
      max(F64(canvas.client_height), 1.0),
    )
    evening = camera.ease(evening, game.evening, seconds * 0.9)
  }
}

fn buttons_over(canvas: HTMLCanvasElement) -> List<Patch> {
  corner = canvas.get_bounding_client_rect()
  var buttons = List<Patch>()
  for button in document.query_selector_all(".stage button") {
    box = button.get_bounding_client_rect()
    (x, y) = (box.x + box.width / 2.0 - corner.x, box.y + box.height / 2.0 - corner.y)
    buttons.push(Patch { middle: Pixel { x, y }, width: box.width, height: box.height })
  }

  buttons
}

fn pick_village(tap: PointerEvent) {
  lens = viewpoint.camera.lens(tap.width, tap.height)
  game.pick(signs.village_at(lens, @painted_signs, Pixel { x: tap.x, y: tap.y }) else return)
}

fn turn_by_key(key: KeyEvent) {
  motion = gestures.key(key, key_frame, key_frame) else return
  if motion.dx == 0.0 { return }
  key.prevent_default()
  viewpoint.drag(motion.dx)
}

pub view Stage() {
  <div class="stage" class.troubled={game.trouble is not none}>
    if game.trouble is some(trouble) { <p class="trouble" role="alert">{warning(trouble)}</p> }
    <canvas
      role="img"
      aria-label="The island, with steam rings drifting up from its volcano"
      tabindex="0"
      on.mount={await animate(element)}
      on.pointerdown={if event.button == 0 { @pointers.press(event) }}
      on.pointermove={if @pointers.move(event) is some(motion) { viewpoint.drag(motion.dx) }}
      on.pointerup={if @pointers.lift(event) { pick_village(event) }}
      on.pointercancel={@pointers.cancel(event)}
      on.keydown={turn_by_key(event)}
    ></canvas>
    <h1>"Balloon Post " <small>"by Steam Ring"</small></h1>
    <Tools/>
    <Compass/>
    <p class="news" role="status">{words.news(game.today, preferences.uses_pencil)}</p>
  </div>
}

view Tools() {
  <div class="tools">
    <button
      data-tip="Look from above"
      aria-pressed={viewpoint.is_overhead}
      on.click={viewpoint.toggle_overhead()}
    >
      <Icon name={icons.map}/><span>"Map"</span>
    </button>
    <button
      data-tip="Fast flights"
      aria-pressed={preferences.is_hurrying}
      on.click={preferences.toggle_hurry()}
    >
      <Icon name={icons.fast_forward}/><span>"Fast flights"</span>
    </button>
    <button
      data-tip="Mute"
      aria-label="Mute"
      aria-pressed={not preferences.has_sound}
      on.click={preferences.toggle_sound()}
    >
      <Icon name={if preferences.has_sound { icons.volume_2 } else { icons.volume_x }}/>
    </button>
  </div>
}

view Compass() {
  <button
    class="compass plain"
    aria-label="Face north"
    data-tip="Turn the island with a drag or the arrow keys. Press here to face north."
    data-tip-side="left"
    on.click={viewpoint.face_north()}
    on.keydown={turn_by_key(event)}
  >
    <svg viewBox="-22 -22 44 44" aria-hidden="true">
      <g transform="rotate({0.0 - viewpoint.turn_degrees})">
        <path d="M 0 -9 L 5 4 H -5 Z" fill="#ff7a66"/>
        <path d="M 0 17 L 5 4 H -5 Z" fill="white"/>
        <text y="-11" fill="white" font-size="10" font-weight="700" text-anchor="middle">"N"</text>
      </g>
    </svg>
  </button>
}
