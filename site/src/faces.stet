// How each color looks. These all draw in a square that goes from -50 to 50.
import browser
import ./color { Color }
import ./drawing { Pen, chalk, fill, ink, stroke, trace_circle, trace_line, trace_square }
import ./scene { Face }

table channels(color: Color) -> (Int, Int, Int) {
  :gray    => (176, 172, 178)
  :red     => (240, 78, 72)
  :yellow  => (248, 208, 62)
  :green   => (66, 184, 92)
  :cyan    => (84, 216, 226)
  :blue    => (88, 120, 246)
  :magenta => (220, 98, 212)
}

pub fn hue(color: Color, opacity: F64 = 1.0) -> Text {
  (red, green, blue) = channels(color)
  "rgb({red} {green} {blue} / {opacity})"
}

// A much darker tone of the color, for its symbol.
fn shade(color: Color) -> Text {
  (red, green, blue) = channels(color)
  "rgb({red / 4} {green / 4} {blue / 4})"
}

pub fn draw_face(pen: Pen, face: Face) {
  match face {
    :blank => draw_socket(pen)
    :tile(color) => draw_tile(pen, color)
    :given(color) => {
      draw_tile(pen, color)
      draw_pins(pen)
    }
    :tentative(color) => draw_tentative(pen, color)
    :note(color) => draw_note(pen, color)
    :ghost(color) => draw_ghost(pen, color)
    :seen(color) => draw_disc(pen, color)
  }
}

fn draw_socket(pen: Pen) {
  trace_square(pen, 46.0, 9.0)
  fill(pen, "#121018")
  stroke(pen, "rgb(255 255 255 / 0.1)", 1.5)
}

fn draw_glaze(pen: Pen, color: Color) {
  trace_square(pen, 46.0, 9.0)
  fill(pen, hue(color))
  sheen = pen.create_linear_gradient(-30, -50, 30, 50)
  sheen.add_color_stop(0, "rgb(255 255 255 / 0.3)")
  sheen.add_color_stop(0.35, "rgb(255 255 255 / 0)")
  sheen.add_color_stop(0.7, "rgb(0 0 0 / 0)")
  sheen.add_color_stop(1, "rgb(0 0 0 / 0.2)")
  pen.fill_style = sheen
  pen.fill()
  trace_square(pen, 42.0, 6.0)
  stroke(pen, "rgb(255 255 255 / 0.2)", 1.5)
}

fn draw_tile(pen: Pen, color: Color) {
  draw_glaze(pen, color)
  draw_symbol(pen, color, shade(color))
}

fn draw_pins(pen: Pen) {
  for (x, y) in [(-33.0, -33.0), (33.0, -33.0), (-33.0, 33.0), (33.0, 33.0)] {
    trace_circle(pen, x, y, 4.5)
    fill(pen, chalk)
    stroke(pen, "rgb(21 19 28 / 0.7)", 2.0)
  }
}

// It's smaller than its socket, and only stitched in.
fn draw_tentative(pen: Pen, color: Color) {
  draw_socket(pen)
  trace_square(pen, 33.0, 6.0)
  fill(pen, hue(color))
  draw_symbol(pen, color, shade(color))
  trace_square(pen, 42.0, 8.0)
  pen.set_line_dash([6.0, 10.1])
  stroke(pen, hue(color), 4.0)
}

fn draw_note(pen: Pen, color: Color) {
  draw_socket(pen)
  trace_square(pen, 38.0, 7.0)
  fill(pen, hue(color, opacity: 0.22))
  stroke(pen, hue(color), 4.0)
  draw_symbol(pen, color, hue(color))
}

fn draw_ghost(pen: Pen, color: Color) {
  glow = pen.create_radial_gradient(0, 0, 0, 0, 0, 54)
  glow.add_color_stop(0, hue(color, opacity: 0.95))
  glow.add_color_stop(0.5, hue(color, opacity: 0.75))
  glow.add_color_stop(1, hue(color, opacity: 0.0))
  trace_circle(pen, 0.0, 0.0, 54.0)
  pen.fill_style = glow
  pen.fill()
  draw_symbol(pen, color, shade(color))
}

fn draw_disc(pen: Pen, color: Color) {
  trace_circle(pen, 0.0, 0.0, 44.0)
  fill(pen, hue(color))
  draw_symbol(pen, color, shade(color))
}

// Opposite colors have the same shape, one solid and one hollow.
fn draw_symbol(pen: Pen, color: Color, style: Str) {
  match color {
    :gray => trace_outline(pen, [(-15.0, 0.0), (15.0, 0.0)])
    :red | :cyan => trace_circle(pen, 0.0, 0.0, 16.0)
    :yellow | :blue => trace_outline(pen, [(0.0, -19.0), (19.0, 14.0), (-19.0, 14.0)])
    :green | :magenta => trace_outline(pen, [(0.0, -21.0), (17.0, 0.0), (0.0, 21.0), (-17.0, 0.0)])
  }

  if color is :red | :yellow | :green { fill(pen, style) }
  stroke(pen, style, 6.5)
}

fn trace_outline(pen: Pen, corners: [(F64, F64)]) {
  trace_line(pen, corners)
  pen.close_path()
}
