// A canvas that shows a scene, and is painted again whenever that changes or is lost.
import browser
import ./art
import ./scene { Point, Scene }

// This many of the canvas's pixels to a unit keep it sharp on a dense screen.
const density = 2.0

pub view Canvas(scene: Scene, ...canvas) {
  var surface: HTMLCanvasElement? = none

  // When a browser restarts its graphics, it gives each canvas back blank.
  var restorations = 0

  fn adopt(canvas: HTMLCanvasElement) {
    @surface = canvas
    canvas.on_contextrestored(_ => @restorations += 1)
  }

  task repaint {
    restart on scene, @surface is none, @restorations

    canvas = @surface else return
    canvas.width = (scene.width * density).to_int_clamped(1, 4096)
    canvas.height = (scene.height * density).to_int_clamped(1, 4096)
    pen = canvas.get_context("2d") else return
    pen.scale(density, density)
    for layer in scene.layers { art.draw(pen, layer) }
  }

  <canvas on.mount={adopt(element)} ...></canvas>
}

// A canvas that says where it was clicked. The page has keys for whatever a click on one can do.
pub view Clickable(scene: Scene, label: Str, on.pick: Point) {
  <div class="clickable" role="presentation" on.click={on.pick(point_in(scene, event))}>
    <Canvas scene={scene} role="img" aria-label={label}/>
  </div>
}

// Where the pointer is, in the units of the scene that it's over.
pub fn point_in(scene: Scene, event: PointerEvent) -> Point {
  Point { x: event.x * scene.width / event.width, y: event.y * scene.height / event.height }
}
