// A canvas that's drawn on in CSS pixels, so that lines and words keep their size on any screen.
import browser
import math { tau }
import vectors { Vec2 }

pub const ink = "#2b2118"
pub const red_ink = "#c22f1c"
pub const paper = "#f8f1e0"
pub const serif = "'Iowan Old Style', Palatino, 'Palatino Linotype', serif"

pub type Pixel = Vec2<F64>

pub data Sheet { pen: CanvasRenderingContext2D, width: F64, height: F64 }

// How many of the screen's own pixels fit across the canvas.
pub fn device_width(canvas: HTMLCanvasElement) -> Int {
  (F64(canvas.client_width) * window.device_pixel_ratio).round().to_int_clamped(1, 4096)
}

// How often the browser has given a canvas back blank, after resetting its graphics.
var resets = 0

// Draws the canvas afresh whenever its size or its `subject` changes, and after a reset.
pub fn keep_drawn<T: Equal + Owned>(
  canvas: HTMLCanvasElement,
  subject: fn() -> T,
  draw: fn(Sheet),
) {
  canvas.on_contextrestored(_ => @resets += 1)
  var drawn: (T, Int, Int)? = none
  loop {
    wanted = some((subject(), device_width(canvas), @resets))
    if drawn != wanted { draw(Sheet.blank(canvas)) }
    drawn = wanted
    _ = await Window.next_frame()
  }
}

// Wipes the canvas, and sizes it for the screen.
fn Sheet.blank(canvas: HTMLCanvasElement) -> Sheet {
  (width, height) = (F64(max(canvas.client_width, 1)), F64(max(canvas.client_height, 1)))
  columns = device_width(canvas)
  density = F64(columns) / width
  rows = (height * density).round().to_int_clamped(1, 4096)
  if canvas.width != columns or canvas.height != rows {
    canvas.width = columns
    canvas.height = rows
  }

  pen = canvas.get_context("2d") else panic("a canvas has a 2D context")
  pen.set_transform(density, 0, 0, density, 0, 0)
  pen.clear_rect(0, 0, width, height)
  pen.line_join = :round
  pen.line_cap = :round
  pen.text_align = :center
  pen.text_baseline = :middle
  Sheet { pen, width, height }
}

// Adds a line through these pixels to the current path.
pub fn Sheet.trace(self, pixels: [Pixel]) {
  for i, pixel in pixels {
    if i == 0 { @pen.move_to(pixel.x, pixel.y) } else { @pen.line_to(pixel.x, pixel.y) }
  }
}

pub fn Sheet.stroke(self, color: Str, width: F64, dash: F64 = 0.0) {
  @pen.stroke_style = color
  @pen.line_width = width
  @pen.set_line_dash([dash, dash * 1.3])
  @pen.stroke()
}

pub fn Sheet.fill(self, color: Str) {
  @pen.fill_style = color
  @pen.fill()
}

pub fn Sheet.line(self, pixels: [Pixel], color: Str, width: F64, dash: F64 = 0.0) {
  @pen.begin_path()
  @trace(pixels)
  @stroke(color, width, dash: dash)
}

// Begins a path with a circle, ready to fill or stroke.
pub fn Sheet.circle(self, center: Pixel, radius: F64) {
  @pen.begin_path()
  @pen.arc(center.x, center.y, radius, 0, tau)
}

// Writes words with a pale edge, so that they can be read over lines.
pub fn Sheet.label(self, words: Str, at: Pixel, style: Str, color: Str = ink) {
  @pen.font = "{style} {serif}"
  @pen.set_line_dash([0.0, 0.0])
  @pen.line_width = 3
  @pen.stroke_style = "rgb(248 241 224 / 0.85)"
  @pen.stroke_text(words, at.x, at.y)
  @pen.fill_style = color
  @pen.fill_text(words, at.x, at.y)
}
