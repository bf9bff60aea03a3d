// Draws one member. Each shape is about a unit wide, and joins the stem at the origin.
import browser
import math { tau }
import ../order { Kind }
import ./paint { Color, Pen, Point, dot, glow }

// `phase` is an angle that drives the member's own movement.
pub fn draw_zooid(pen: Pen, kind: Kind, at: Point, size: F64, color: Color, phase: F64) {
  if size < 0.5 { return }
  pen.save()
  pen.translate(at.x, at.y)
  pen.scale(size, size)
  glow(pen, Point { x: 0.0, y: middle_of(kind) }, 1.5, color, 0.28)
  pen.line_width = min(1.3 / size, 0.06)
  pen.stroke_style = color.css(0.85)
  pen.fill_style = color.css(0.2)
  match kind {
    :swimmer => for side in [-1.0, 1.0] { draw_bell(pen, side, phase.sin()) }
    :feeder => draw_polyp(pen, (phase * 0.3).sin())
    :float => draw_bladder(pen, (phase * 0.2).sin())
  }

  pen.restore()
}

pub table middle_of(kind: Kind) -> F64 {
  :swimmer => 0.0
  :feeder  => 0.4
  :float   => -0.55
}

// A swimming bell, which squeezes a jet toward the tail.
fn draw_bell(pen: Pen, side: F64, squeeze: F64) {
  pen.save()
  pen.translate(side * 0.12 - 0.3, side * 0.16)
  pen.rotate(side * 0.45)
  for (apex, girth) in [(0.0, 0.27), (0.22, 0.15)] {
    (waist, rim) = (girth * (1.15 - squeeze * 0.18), 0.7 + squeeze * 0.05)
    pen.begin_path()
    pen.move_to(rim, -waist * 0.75)
    pen.bezier_curve_to(0.45, -waist, apex, -waist, apex, 0)
    pen.bezier_curve_to(apex, waist, 0.45, waist, rim, waist * 0.75)
    pen.quadratic_curve_to(rim - 0.08, 0, rim, -waist * 0.75)
    pen.fill()
    pen.stroke()
  }

  pen.restore()
}

// A hanging stomach, with a flared mouth.
fn draw_polyp(pen: Pen, sway: F64) {
  pen.rotate(0.15 + sway * 0.12)
  pen.begin_path()
  pen.move_to(0, 0)
  pen.bezier_curve_to(-0.06, 0.15, -0.34, 0.36, -0.13, 0.62)
  pen.quadratic_curve_to(-0.02, 0.78, -0.15, 0.92)
  pen.quadratic_curve_to(0, 0.85, 0.15, 0.92)
  pen.quadratic_curve_to(0.02, 0.78, 0.13, 0.62)
  pen.bezier_curve_to(0.34, 0.36, 0.06, 0.15, 0, 0)
  pen.fill()
  pen.stroke()
  for radius in [0.13, 0.09, 0.05] { dot(pen, Point { x: 0.0, y: 0.42 }, radius) }
}

// A bladder of gas, with a bubble inside.
fn draw_bladder(pen: Pen, sway: F64) {
  pen.rotate(0.08 + sway * 0.08)
  pen.begin_path()
  pen.move_to(0, 0)
  pen.bezier_curve_to(-0.05, -0.25, -0.36, -0.35, -0.36, -0.7)
  pen.arc(0, -0.7, 0.36, tau / 2.0, tau)
  pen.bezier_curve_to(0.36, -0.35, 0.05, -0.25, 0, 0)
  pen.fill()
  pen.stroke()
  dot(pen, Point { x: 0.0, y: -0.72 }, 0.25)
  pen.fill_style = "rgb(255 255 255 / 0.6)"
  dot(pen, Point { x: -0.11, y: -0.84 }, 0.055)
}
