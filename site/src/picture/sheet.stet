// Most of the island never moves, so it's painted once and reused until the camera does.
import browser
import ./brush { Brush }
import ./camera { Lens }

// When the browser resets its graphics, it gives each canvas back blank, and each in its own time.
var wipes = 0

pub type Sheet { canvas: HTMLCanvasElement, painted_for: (Lens, F64, Int)? = none }

pub fn Sheet.new() -> Sheet {
  canvas = document.create_element("canvas")
  canvas.on_contextrestored(_ => @wipes += 1)
  Sheet { canvas }
}

// Copies the sheet to the picture, first painting it if it's out of date.
pub fn Sheet.show(edit self, onto: Brush, paint: fn(Brush)) {
  wanted = (onto.lens, brush.pixel_ratio(), sheet.wipes)
  if @painted_for != wanted {
    own = brush.for_canvas(@canvas, onto.lens) else return
    own.pen.clear_rect(0, 0, onto.lens.width, onto.lens.height)
    paint(own)
    @painted_for = wanted
  }

  onto.pen.draw_image(@canvas, 0, 0, onto.lens.width, onto.lens.height)
}
