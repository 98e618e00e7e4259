// Paints the marks of a scene.
import browser
import ./faces { draw_face }
import ./drawing { Pen, fill, ink, stroke, trace_area, trace_square, within }
import ./scene { Mark }

const lamp = "#ffc46b"

pub fn draw(pen: Pen, mark: Mark) {
  area = mark.area
  match mark.shape {
    :face(face) => within(pen, area, () => draw_face(pen, face))
    :cursor => within(pen, area, () => draw_cursor(pen))
    :mortar => {
      trace_area(pen, area, 16.0)
      fill(pen, "#2e2a38")
    }
  }
}

fn draw_cursor(pen: Pen) {
  trace_square(pen, 42.0, 8.0)
  stroke(pen, ink, 13.0)
  stroke(pen, lamp, 7.0)
}
