import browser
import ./picture/camera { Camera }
import ./picture/scene { Scene }

fn animate(canvas: HTMLCanvasElement) {
  loop {
    now = await Window.next_frame()
    scene.paint(canvas, Scene { camera: Camera {}, evening: 0.0, seconds: now / 1000.0 })
  }
}

view Page() {
  <main class="game">
    <div class="stage">
      <canvas role="img" aria-label="The island" on.mount={await animate(element)}></canvas>
    </div>
  </main>
}
