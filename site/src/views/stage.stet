// The canvas, and the controls that lie over it.
import browser
import icons { Icon }
import extra/gestures
import ../game
import ../picture/camera { Pixel }
import ../picture/scene { Easel, Scene }
import ../picture/signs { Sign }
import ../preferences
import ../viewpoint
import ../words

var pointers = gestures.Pointers.new()
var painted_signs: List<Sign> = []

fn animate(canvas: HTMLCanvasElement) {
  var easel = Easel(canvas), evening = game.evening
  var last_frame = await Window.next_frame()
  loop {
    @painted_signs = easel.paint(game.today, Scene {
      camera: viewpoint.camera,
      evening,
      now: game.now,
      seconds: last_frame / 1000.0,
      address: game.address,
      settings: game.settings,
      forecast: game.penciled,
    })

    frame = await Window.next_frame()
    seconds = (frame - last_frame) / 1000.0
    last_frame = frame
    viewpoint.glide(
      seconds,
      max(F64(canvas.client_width), 1.0),
      max(F64(canvas.client_height), 1.0),
    )
    evening = camera.ease(evening, game.evening, seconds * 0.9)
  }
}

fn pick_village(tap: PointerEvent) {
  lens = viewpoint.camera.lens(tap.width, tap.height)
  game.pick(signs.village_at(lens, @painted_signs, Pixel { x: tap.x, y: tap.y }) else return)
}

pub view Stage() {
  <div class="stage">
    <canvas
      role="img"
      aria-label="The island, with steam rings drifting up from its volcano"
      on.mount={await animate(element)}
      on.pointerdown={if event.button == 0 { @pointers.press(event) }}
      on.pointermove={if @pointers.move(event) is some(motion) { viewpoint.drag(motion.dx) }}
      on.pointerup={if @pointers.lift(event) { pick_village(event) }}
      on.pointercancel={@pointers.cancel(event)}
    ></canvas>
    <h1>"Balloon Post " <small>"by Steam Ring"</small></h1>
    <Tools/>
    <Compass/>
    <p class="news" role="status">{words.news(game.today, preferences.uses_pencil)}</p>
  </div>
}

view Tools() {
  <div class="tools">
    <button
      title="Look from above"
      aria-pressed={viewpoint.is_overhead}
      on.click={viewpoint.toggle_overhead()}
    >
      <Icon name={icons.map}/><span>"Map"</span>
    </button>
    <button
      title="Fast flights"
      aria-pressed={preferences.is_hurrying}
      on.click={preferences.toggle_hurry()}
    >
      <Icon name={icons.fast_forward}/><span>"Fast flights"</span>
    </button>
    <button
      title="Mute"
      aria-label="Mute"
      aria-pressed={not preferences.has_sound}
      on.click={preferences.toggle_sound()}
    >
      <Icon name={if preferences.has_sound { icons.volume_2 } else { icons.volume_x }}/>
    </button>
  </div>
}

view Compass() {
  <button
    class="compass plain"
    aria-label="Face north"
    title="Drag the island to turn it. Press here to face north."
    on.click={viewpoint.face_north()}
  >
    <svg viewBox="-22 -22 44 44" aria-hidden="true">
      <g transform="rotate({0.0 - viewpoint.turn_degrees})">
        <path d="M 0 -9 L 5 4 H -5 Z" fill="#ff7a66"/>
        <path d="M 0 17 L 5 4 H -5 Z" fill="white"/>
        <text y="-11" fill="white" font-size="10" font-weight="700" text-anchor="middle">"N"</text>
      </g>
    </svg>
  </button>
}
