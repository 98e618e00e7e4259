// Paints the layers of a scene.
import browser
import ./color { Color }
import ./drawing {
  Pen, chalk, fill, ink, stroke, trace_area, trace_circle, trace_line, trace_square, within,
}
import ./faces { draw_face, hue }
import ./scene { Area, Layer, Line }

const amber = "#ffc46b"

pub fn draw(pen: Pen, layer: Layer) {
  area = layer.area
  match layer.shape {
    :face(face) => within(pen, area, () => draw_face(pen, face))
    :faded(face) => within(pen, area, () => {
      draw_face(pen, face)
      trace_square(pen, 52.0, 0.0)
      fill(pen, "rgb(31 28 41 / 0.55)")
    })
    :mortar => draw_slab(pen, area, 16.0, "#322d3e")
    :cursor => within(pen, area, () => draw_cursor(pen))
    :partner => within(pen, area, () => draw_partner(pen))
    :band => {
      trace_area(pen, area, 9.0)
      stroke(pen, chalk, 2.0)
    }
    :tick => within(pen, area, () => draw_tick(pen))
    :cross => within(pen, area, () => draw_cross(pen))
    :mark => within(pen, area, () => draw_mark(pen))
    :frame(line) => draw_frame(pen, area, line)
    :tag(text, line) => draw_tag(pen, area, text, line)
    :caption(text) => write(pen, area, text, "13px", "#aca5bb")
    :paper => draw_slab(pen, area, 12.0, "#dcdcdc")
    :flat(color) => draw_flat(pen, area, color)
    :dot => {
      draw_slab(pen, area, area.width / 2.0, ink)
      stroke(pen, chalk, 2.0)
    }
  }
}

fn draw_slab(pen: Pen, area: Area, radius: F64, style: Str) {
  trace_area(pen, area, radius)
  fill(pen, style)
}

fn draw_flat(pen: Pen, area: Area, color: Color?) {
  trace_area(pen, area, 0.0)
  if color is some(paint) { fill(pen, hue(paint)) }
  stroke(pen, "#8c8c8c", 1.0)
}

// Four corners, like a viewfinder's.
fn draw_cursor(pen: Pen) {
  for (x, y) in [(-1.0, -1.0), (1.0, -1.0), (-1.0, 1.0), (1.0, 1.0)] {
    trace_line(pen, [(41.0 * x, 20.0 * y), (41.0 * x, 41.0 * y), (20.0 * x, 41.0 * y)])
    stroke(pen, ink, 13.0)
    stroke(pen, chalk, 7.0)
  }
}

fn draw_partner(pen: Pen) {
  trace_square(pen, 48.0, 11.0)
  stroke(pen, chalk, 4.0)
}

fn draw_tick(pen: Pen) {
  trace_circle(pen, 0.0, 0.0, 50.0)
  fill(pen, ink)
  trace_line(pen, [(-22.0, 2.0), (-6.0, 19.0), (23.0, -17.0)])
  stroke(pen, "#7fe0a0", 14.0)
}

fn draw_cross(pen: Pen) {
  trace_circle(pen, 0.0, 0.0, 45.0)
  fill(pen, chalk)
  stroke(pen, ink, 9.0)
  for slope in [-1.0, 1.0] {
    trace_line(pen, [(-17.0, -17.0 * slope), (17.0, 17.0 * slope)])
    stroke(pen, "#c4231b", 14.0)
  }
}

// A barred ring in the corner of a frame. It's amber, like all that's about an unknown jump.
fn draw_mark(pen: Pen) {
  trace_line(pen, [(-50.0, 75.0), (-50.0, -50.0), (75.0, -50.0)])
  stroke(pen, ink, 22.0)
  stroke(pen, amber, 10.0)
  trace_circle(pen, 0.0, 0.0, 48.0)
  fill(pen, ink)
  trace_circle(pen, 0.0, 0.0, 33.0)
  stroke(pen, amber, 13.0)
  trace_line(pen, [(-22.0, 22.0), (22.0, -22.0)])
  stroke(pen, amber, 13.0)
}

fn draw_frame(pen: Pen, area: Area, line: Line) {
  trace_area(pen, area, 11.0)
  pen.save()
  match line {
    :solid => {
      pen.shadow_color = "rgb(255 244 220 / 0.8)"
      pen.shadow_blur = 22
      stroke(pen, chalk, 5.0)
    }
    :dashed => {
      pen.set_line_dash([7.0, 9.0])
      stroke(pen, "#d5cde6", 3.0)
    }
    :thin => stroke(pen, "#a79fba", 2.0)
  }

  pen.restore()
}

fn draw_tag(pen: Pen, area: Area, text: Str, line: Line) {
  draw_slab(pen, area, 6.0, if line == :solid { chalk } else { ink })
  stroke(pen, if line == :solid { ink } else { "#d5cde6" }, 1.5)

  // The writing is a little high, since in some fonts a J hangs below the line.
  raised = Area { ..area, y: area.y - 0.5 }
  write(pen, raised, text, "600 16px", if line == :solid { ink } else { chalk })
}

fn write(pen: Pen, area: Area, text: Str, font: Str, style: Str) {
  pen.font = "{font} system-ui, sans-serif"
  pen.text_align = :center
  pen.text_baseline = :middle
  pen.fill_style = style
  pen.fill_text(text, area.middle().x, area.middle().y + 1.0)
}
