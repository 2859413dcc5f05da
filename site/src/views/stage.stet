// The canvas.
import browser
import icons { Icon }
import ../words
import ../game
import ../picture/camera { Camera }
import ../picture/scene { Easel, Scene }

fn animate(canvas: HTMLCanvasElement) {
  var easel = Easel(canvas)
  loop {
    frame = await Window.next_frame()
    shown = Scene {
      camera: Camera {},
      evening: 0.0,
      now: game.now,
      seconds: frame / 1000.0,
      address: game.address,
      settings: game.settings,
      forecast: game.penciled,
    }

    easel.paint(game.today, shown)
  }
}

pub view Stage() {
  <div class="stage">
    <canvas
      role="img"
      aria-label="The island, with steam rings drifting up from its volcano"
      on.mount={await animate(element)}
    ></canvas>
    <h1>"Balloon Post " <small>"by Steam Ring"</small></h1>
    <div class="tools">
      <button aria-pressed={game.is_hurrying} on.click={game.toggle_hurry()}>
        <Icon name={icons.fast_forward}/>"Fast flights"
      </button>
    </div>
    <p class="news" role="status">{words.news(game.today)}</p>
  </div>
}
