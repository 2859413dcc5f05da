// All the writing in the picture goes through this port, since a test can't read words from pixels.
import browser

pub port Lettering {
  // Writes in the pen's font and colors, centered on `x` and `y`.
  write(pen: CanvasRenderingContext2D, text: Str, x: F64, y: F64, is_outlined: Bool) keeps
}

pub data CanvasLettering {}

pub CanvasLettering is Lettering {
  fn write(self, pen: CanvasRenderingContext2D, text: Str, x: F64, y: F64, is_outlined: Bool) {
    if is_outlined { pen.stroke_text(text, x, y) }
    pen.fill_text(text, x, y)
  }
}
