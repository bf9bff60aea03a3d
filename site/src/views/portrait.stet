// A small picture of one kind of member, drawn just as it is in the sea.
import browser
import ../draw/paint { Point, color_of }
import ../draw/zooids { draw_zooid, middle_of }
import ../order { Kind }

pub view Portrait(kind: Kind) {
  <canvas
    key={kind}
    width="96"
    height="96"
    aria-hidden="true"
    on.mount={draw(element, kind)}
  ></canvas>
}

fn draw(canvas: HTMLCanvasElement, kind: Kind) {
  pen = canvas.get_context("2d") else return
  size = if kind == :swimmer { 56.0 } else { 72.0 }
  pen.global_composite_operation = :lighter
  draw_zooid(
    pen,
    kind,
    Point { x: 48.0, y: 48.0 - middle_of(kind) * size },
    size,
    color_of(kind),
    0.0,
  )
}
