// Draws a whole colony: its stem, its members and their tentacles, and the food on the move.
import browser
import ../member { Member, appetite, patience, reel_beats }
import ../stem
import ./camera { Camera }
import ./layout
import ./paint {
  Color, Pen, Point, color_of, dot, food_gold, fraction, glow, hunger_red, mist, mix,
}
import ./scene { Scene }
import ./zooids { draw_zooid }

// A member, with where and how it's drawn in this frame. `trail` scales its tentacle's curve.
type Figure {
  member: Member,
  at: Point,
  size: F64,
  tip_y: F64,
  trail: F64,
  phase: F64,
  opacity: F64,
}

pub fn draw_chain(
  pen: Pen,
  camera: Camera,
  scene: Scene,
  members: [Member],
  break_at: Size?,
  beat_fraction: F64,
) {
  var figures =
    List.filled_by(members.size, place => figure_of(camera, scene, members[place], place))
  if break_at is some(first_lost) {
    set_adrift(edit figures[first_lost..], camera, scene.parting())
  }

  pen.save()
  pen.global_composite_operation = :lighter
  for place, figure in figures {
    pen.global_alpha = figure.opacity
    if place > 0 and break_at != place {
      draw_stem(pen, figures, place)
      draw_passing(pen, figures[place - 1], figure, stem.crossing(members, place), scene.seconds)
    }

    if figure.member.kind == :feeder { draw_tentacle(pen, figure) }
    if figure.member.reeling > 0 and break_at is none { draw_catch(pen, figure, beat_fraction) }
    draw_member(pen, figure)
  }

  pen.restore()
}

// The figure moves from the open sea into the final picture's lane.
fn figure_of(camera: Camera, scene: Scene, member: Member, place: Size) -> Figure {
  (pose, lift) = (scene.poses[place], scene.lift())
  meters = F64(place) - 0.5 + pose.growth
  (room, full_size) = (camera.member_room(meters), camera.member_size(meters))
  size = mix(full_size, min(full_size, camera.lane_height() * 0.28), lift)
  x = camera.x(meters)
  droop = (1.0 - (-pose.sag / 2.5).exp()) * size * mix(1.3, 0.7, lift)
  swell = (x / camera.width * 8.0 - scene.seconds * 0.7).sin()
  open_sea_y = camera.height * (layout.stem_level + swell * 0.018)
  y = mix(open_sea_y, camera.lane_y(0.34 + swell * 0.03), lift)
  Figure {
    member,
    at: Point { x, y: y + droop },
    size: size * pose.growth,
    tip_y: mix(camera.layer_y(pose.layer), camera.lane_y(0.8 + pose.layer * 0.04), lift),
    trail: mix(size * pose.growth * 0.8 + 10.0, min(room, size) * 0.8, lift),
    phase: scene.seconds * 6.0 - F64(place) * 0.9,
    // Light adds up, so members that overlap are dimmed to keep their colors.
    opacity: min(0.2 + room / size, 1.0),
  }
}

// A broken piece sinks and dims, and stays over its own columns.
fn set_adrift(edit piece: [Figure], camera: Camera, parting: F64) {
  for edit figure in piece {
    figure.at.y += camera.lane_height() * 0.14 * parting
    figure.opacity *= mix(1.0, 0.8, parting)
  }
}

// Hunger turns a member from its own color to red.
fn Figure.tinted(self, color: Color) -> Color {
  color.toward(hunger_red, min(F64(@member.hunger) * 1.5 / F64(patience), 1.0))
}

// The stem just ahead of a member. It bends toward the next members on each side, to join smoothly.
fn draw_stem(pen: Pen, figures: [Figure], place: Int) {
  figure = figures[place]
  (from, to) = (figures[place - 1].at, figure.at)
  rise_out = (to.y - figures[max(place - 2, 0)].at.y) / 6.0
  rise_in = (figures[min(place + 1, figures.size - 1)].at.y - from.y) / 6.0
  third = (to.x - from.x) / 3.0
  pen.begin_path()
  pen.move_to(from.x, from.y)
  pen.bezier_curve_to(from.x + third, from.y + rise_out, to.x - third, to.y - rise_in, to.x, to.y)
  for (width, opacity) in [(0.16, 0.14), (0.03, 0.6)] {
    pen.line_width = 0.6 + figure.size * width
    pen.stroke_style = figure.tinted(mist).css(opacity)
    pen.stroke()
  }
}

// One spark for each unit that's crossing between two members, up to three.
fn draw_passing(pen: Pen, ahead: Figure, behind: Figure, units: Int, seconds: F64) {
  sparks = min(units.abs(), 3)
  pen.fill_style = food_gold.css(0.9)
  for spark in 0..sparks {
    along = fraction(seconds * 2.5 + F64(spark) / F64(sparks))
    at = ahead.at.toward(behind.at, if units > 0 { along } else { 1.0 - along })
    dot(pen, at, 0.8 + behind.size * 0.04)
  }
}

// A member's store shows as a bead of gold on the stem. A swimmer with none stops beating.
fn draw_member(pen: Pen, figure: Figure) {
  member = figure.member
  is_stalled = member.kind == :swimmer and member.store == 0 and member.is_hungry()
  phase = if is_stalled { 0.0 } else { figure.phase }
  draw_zooid(pen, member.kind, figure.at, figure.size, figure.tinted(color_of(member.kind)), phase)
  if member.store == 0 { return }
  fullness = (F64(member.store) / F64(appetite)).sqrt()
  glow(pen, figure.at, figure.size * (0.2 + fullness * 0.7), food_gold, 0.6)
  pen.fill_style = food_gold.css(0.8)
  dot(pen, figure.at, figure.size * fullness * 0.13)
}

fn draw_tentacle(pen: Pen, feeder: Figure) {
  color = feeder.tinted(color_of(:feeder))
  points = List.filled_by(21, step => feeder.on_tentacle(F64(step) / 20.0))
  pen.begin_path()
  for point in points { pen.line_to(point.x, point.y) }
  pen.line_width = 0.6 + feeder.size * 0.012
  pen.stroke_style = color.css(0.42)
  pen.stroke()
  pen.fill_style = color.css(0.7)
  for step in 10..points.size by 2 { dot(pen, points[step], 0.6 + feeder.size * 0.022) }
  glow(pen, points[20], 3.0 + feeder.size * 0.22, color, 0.9)
}

// A catch climbs the tentacle while the feeder reels it in.
fn draw_catch(pen: Pen, feeder: Figure, beat_fraction: F64) {
  catch_at = feeder.on_tentacle((F64(feeder.member.reeling + 1) - beat_fraction) / F64(reel_beats))
  glow(pen, catch_at, 5.0 + feeder.size * 0.3, food_gold, 0.8)
  pen.fill_style = food_gold.css(1)
  dot(pen, catch_at, 1.0 + feeder.size * 0.05)
}

// The point that's this share of the way down a feeder's tentacle.
fn Figure.on_tentacle(self, down: F64) -> Point {
  bow = down * (1.0 - down) * 1.8
  ripple = (down * 9.0 - @phase * 0.3).sin() * down * 0.12
  Point { x: @at.x + (bow + ripple) * @trail, y: mix(@at.y, @tip_y, down) }
}
