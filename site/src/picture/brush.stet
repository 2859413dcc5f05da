// The strokes that the whole picture is made of.
import browser
import math { tau }
import ./camera { Lens, Pixel, Point }
import ./lettering { Lettering }

pub data Brush { pen: CanvasRenderingContext2D, lens: Lens }

pub fn pixel_ratio() -> F64 { window.device_pixel_ratio.clamp(1.0, 2.0) }

// Gives the canvas a pixel for each of the screen's, and lets the brush work in CSS pixels.
pub fn for_canvas(canvas: HTMLCanvasElement, lens: Lens) -> Brush? {
  pen = try canvas.get_context("2d")
  ratio = pixel_ratio()
  (width, height) = ((lens.width * ratio).to_int_clamped(), (lens.height * ratio).to_int_clamped())
  if canvas.width != width or canvas.height != height {
    canvas.width = width
    canvas.height = height
  }

  pen.set_transform(ratio, 0, 0, ratio, 0, 0)
  pen.line_cap = :round
  pen.line_join = :round
  pen.text_align = :center
  pen.text_baseline = :middle
  Brush { pen, lens }
}

pub fn Brush.trace(self, points: [Point]) {
  @pen.begin_path()
  for point in points {
    pixel = @lens.pixel(point)
    @pen.line_to(pixel.x, pixel.y)
  }
}

pub fn Brush.fill(self, color: Str) {
  @pen.fill_style = color
  @pen.fill()
}

pub fn Brush.stroke(self, color: Str, width: F64, dashes: List<F64> = []) {
  @pen.stroke_style = color
  @pen.line_width = width
  @pen.set_line_dash(dashes)
  @pen.stroke()
}

pub fn Brush.shape(self, corners: [Point], color: Str) {
  @trace(corners)
  @fill(color)
}

pub fn Brush.line(self, points: [Point], color: Str, width: F64, dashes: List<F64> = []) {
  @trace(points)
  @stroke(color, width, dashes: dashes)
}

// One side of a solid, whose corners go counterclockwise as seen from outside. It's left out if it
// faces away from the camera, and outlined so that no seam shows between it and the next.
pub fn Brush.face(self, corners: [Point], color: Str) {
  (a, b, c) = (@lens.pixel(corners[0]), @lens.pixel(corners[1]), @lens.pixel(corners[2]))
  if (b.x - a.x) * (c.y - a.y) >= (b.y - a.y) * (c.x - a.x) { return }
  @shape(corners, color)
  @pen.close_path()
  @stroke(color, 0.6)
}

// Adds a circle to the path.
pub fn Brush.add_circle(self, x: F64, y: F64, radius: F64) {
  @pen.move_to(x + radius, y)
  @pen.arc(x, y, radius, 0, tau)
}

pub fn Brush.dot(self, pixel: Pixel, radius: F64, color: Str) {
  @pen.begin_path()
  @add_circle(pixel.x, pixel.y, radius)
  @fill(color)
}

// Traces a circle that lies flat.
pub fn Brush.trace_disc(self, center: Point, meters: F64) {
  pixel = @lens.pixel(center)
  radius = meters * @lens.scale
  @pen.begin_path()
  @pen.ellipse(pixel.x, pixel.y, radius, radius * @lens.ground_squash, 0, 0, tau)
}

pub fn Brush.disc(self, center: Point, meters: F64, color: Str) {
  @trace_disc(center, meters)
  @fill(color)
}

pub fn Brush.write(
  self,
  text: Str,
  pixel: Pixel,
  font: Str,
  color: Str,
  is_outlined: Bool = false,
) {
  @pen.font = font
  @pen.fill_style = color
  Lettering.write(@pen, text, pixel.x, pixel.y, is_outlined)
}

// Small white writing, outlined so that it can be read over land, sea, sky and steam.
pub fn Brush.label(self, text: Str, pixel: Pixel) {
  @pen.stroke_style = "rgb(28 52 88 / 0.7)"
  @pen.line_width = 3
  @pen.set_line_dash(List<F64>())
  @write(text, pixel, "600 11px system-ui, sans-serif", "white", is_outlined: true)
}
