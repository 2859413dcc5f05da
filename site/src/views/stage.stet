// The canvas.
import browser
import ../game
import ../picture/camera { Camera }
import ../picture/scene { Scene }

fn animate(canvas: HTMLCanvasElement) {
  loop {
    frame = await Window.next_frame()
    shown = Scene { camera: Camera {}, evening: 0.0, now: game.now, seconds: frame / 1000.0 }
    scene.paint(canvas, game.today, shown)
  }
}

pub view Stage() {
  <div class="stage">
    <canvas
      role="img"
      aria-label="The island, with steam rings drifting up from its volcano"
      on.mount={await animate(element)}
    ></canvas>
    <h1>"Balloon Post " <small>"by Steam Ring"</small></h1>
  </div>
}
