// Small helpers for drawing on a 2D canvas.
import browser
import math { tau }
import ./scene { Area }

pub type Pen = CanvasRenderingContext2D

pub const ink = "#15131c"
pub const chalk = "#f7f2e8"

// Runs `draw` with the area as a square that goes from -50 to 50 each way.
pub fn within(pen: Pen, area: Area, draw: fn()) {
  pen.save()
  pen.translate(area.middle().x, area.middle().y)
  pen.scale(area.width / 100.0, area.height / 100.0)
  draw()
  pen.restore()
}

pub fn trace_area(pen: Pen, area: Area, radius: F64) {
  (left, top, right, bottom) = (area.x, area.y, area.x + area.width, area.y + area.height)
  pen.begin_path()
  pen.move_to(left + radius, top)
  pen.arc_to(right, top, right, bottom, radius)
  pen.arc_to(right, bottom, left, bottom, radius)
  pen.arc_to(left, bottom, left, top, radius)
  pen.arc_to(left, top, right, top, radius)
  pen.close_path()
}

pub fn trace_square(pen: Pen, half: F64, radius: F64) {
  trace_area(pen, Area { x: -half, y: -half, width: 2.0 * half, height: 2.0 * half }, radius)
}

pub fn trace_circle(pen: Pen, x: F64, y: F64, radius: F64) {
  pen.begin_path()
  pen.arc(x, y, radius, 0, tau)
}

pub fn fill(pen: Pen, style: Str) {
  pen.fill_style = style
  pen.fill()
}

pub fn stroke(pen: Pen, style: Str, width: F64) {
  pen.stroke_style = style
  pen.line_width = width
  pen.line_cap = :round
  pen.line_join = :round
  pen.stroke()
}

pub fn trace_line(pen: Pen, points: [(F64, F64)]) {
  pen.begin_path()
  for (x, y) in points { pen.line_to(x, y) }
}
