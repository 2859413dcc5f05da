// Most of the island never moves, so it's painted once and reused until the camera does.
import browser
import ./brush { Brush }
import ./camera { Lens }

pub type Sheet { canvas: HTMLCanvasElement, painted_for: (Lens, F64)? = none }

pub fn Sheet.new() -> Sheet { Sheet { canvas: document.create_element("canvas") } }

// Copies the sheet to the picture, first painting it if it's out of date.
pub fn Sheet.show(edit self, onto: Brush, paint: fn(Brush)) {
  wanted = (onto.lens, brush.pixel_ratio())
  if @painted_for != wanted {
    own = brush.for_canvas(@canvas, onto.lens) else return
    own.pen.clear_rect(0, 0, onto.lens.width, onto.lens.height)
    paint(own)
    @painted_for = wanted
  }

  onto.pen.draw_image(@canvas, 0, 0, onto.lens.width, onto.lens.height)
}
