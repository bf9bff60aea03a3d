// Draws the things that give a colony its scale.
import browser
import ../landmarks { Landmark }
import ./camera { Camera }
import ./layout
import ./paint { Label, Pen, Point, label, mist, mix }

// A landmark is drawn to scale behind the colony, with its front level with the head. In the final
// picture it's brighter.
pub fn draw_landmark(pen: Pen, camera: Camera, landmark: Landmark, opacity: F64, aftermath: F64) {
  if opacity < 0.01 { return }
  scale = F64(landmark.meters) * camera.pixels_per_meter() / 100.0
  shape = Path2D(outline(landmark))
  strength = opacity * mix(1.0, 1.8, aftermath)
  pen.save()
  pen.translate(
    camera.x(0.0),
    mix(
      camera.height * layout.open_sea_landmark_level,
      final_y(camera, landmark, scale),
      aftermath,
    ),
  )
  pen.scale(scale, scale)
  pen.line_width = 1.0 / scale
  pen.fill_style = mist.css(0.06 * strength)
  pen.stroke_style = mist.css(0.16 * strength)
  pen.fill(shape)
  pen.stroke(shape)
  pen.stroke(Path2D(details(landmark)))
  pen.restore()
}

// It rises off the captions as far as the gauges let it, and sinks if its masts would be cut off.
fn final_y(camera: Camera, landmark: Landmark, scale: F64) -> F64 {
  (above, below) = (rise(landmark) * scale, draft(landmark) * scale)
  between_text = max(camera.lane_y(1.0) - below, layout.gauges_text_depth + above)
  resting = min(between_text, camera.height * layout.landmark_resting_level)
  (above + layout.mast_margin).clamp(resting, camera.height * layout.landmark_lowest_level)
}

// How many meters there are between the ruler's numbers.
fn ruler_spacing(camera: Camera) -> Int {
  [2, 5, 10].first_where(meters => F64(meters) * camera.pixels_per_meter() > 70.0) else 20
}

fn ruler_length(camera: Camera) -> Int { camera.meters_in_view.to_int_clamped(0, 1000) }

pub fn ruler_labels(camera: Camera) -> List<Label> {
  spacing = ruler_spacing(camera)
  var labels = List<Label>()
  for meters in 0..ruler_length(camera) by spacing {
    x = camera.x(F64(meters))

    // The lens can squeeze two numbers together.
    if camera.x(F64(meters + spacing)) - x > 40.0 and x < camera.width - 20.0 {
      labels.push(Label {
        text: "{meters} m",
        at: Point { x, y: camera.height - layout.ruler_numbers_lift },
        align: :center,
      })
    }
  }

  labels
}

pub fn draw_ruler(pen: Pen, camera: Camera) {
  spacing = ruler_spacing(camera)
  pen.fill_style = mist.css(0.4)
  for meters in 0..ruler_length(camera) {
    pen.fill_rect(
      camera.x(F64(meters)),
      camera.height,
      1,
      if meters % spacing == 0 { -9 } else { -4 },
    )
  }

  for number in ruler_labels(camera) { number.draw(pen) }
}

// A shaft of light on the member that's being inspected.
pub fn draw_spotlight(pen: Pen, camera: Camera, place: Int) {
  left = camera.x(F64(place))
  pen.fill_style = mist.css(0.07)
  pen.fill_rect(left, 0, camera.x(F64(place + 1)) - left, camera.height)
}

// Names the members from place `from` up to place `to`, with a bracket under them.
pub fn draw_bracket(pen: Pen, camera: Camera, name: Str, from: Int, to: Int) {
  if from == to { return }
  (left, right, y) = (camera.x(F64(from)) + 4.0, camera.x(F64(to)) - 4.0, camera.height - 27.5)
  pen.begin_path()
  for (x, rise) in [(left, 6.0), (left, 0.0), (right, 0.0), (right, 6.0)] {
    pen.line_to(x, y - rise)
  }

  pen.line_width = 1
  pen.stroke_style = mist.css(0.5)
  pen.stroke()
  label(pen, name, Point { x: (left + right) / 2.0, y: y + 17.0 }, align: :center)
}

// These are SVG paths, 100 units long and facing left.
table outline(landmark: Landmark) -> Str {
  :squid      => """
    M0 0Q6-2 10-7Q15-6 18-3.6Q28-5 36-3.6L37-2.8Q41-4 45-2.6Q56-7 68-5Q56-5 47-1.5Q70-5 92-3
    Q97-5 100-2Q96-1 92-2.4Q70-4 49-.6Q62-1 72 1Q60 .4 49 .7Q68 4 88 3Q93 1 97 4Q92 5.5 88 3.6
    Q66 5 47 1.7Q55 6 66 7Q54 8 45 2.8Q41 4 37 2.8L36 3.6Q28 5 18 3.6Q15 6 10 7Q6 2 0 0Z
    """
  :whale      => """
    M0-1Q8-5 22-6Q45-8 72-3.5L76-5.2 76.5-2.8Q85-1.6 91-1.6Q94-6 100-7Q97-3 96.5-.6Q97 2 99.5 5
    Q94 4.5 91 1Q78 2.5 62 5.5Q50 7.6 35 7.6Q38 11 42 13Q33 13 28 7.5Q8 7 0-1Z
    """
  :calypso    => """
    M0-9Q12-6.5 22-6.5V-13H25L26-19H38V-13H44L45-20H52L53-13H63V-4H83V-12L93-18 93.5-17 85-11V-4
    H100L99 2Q92 6 80 6H12Q6 6 5 3Z
    """
  :challenger => """
    M0-8.5L14-4.5Q55-2 100-4.6L98 0 95 5H20Q15 1 13-3.4Z
    M22-7Q30-9 38-7L37-14H23ZM23.5-15Q30-16 36.5-15L35-21H25ZM25.5-22H34.5L33.5-26H26.5Z
    M45-7Q54-9 63-7L62-15H46ZM46.5-16Q54-17 61.5-16L60-23H48ZM48.5-24H59.5L58-28H50Z
    M72.5-14Q78-15 83.5-14L82.5-19H73.5ZM74-20H82L81-23H75ZM78.5-6H95L90-16 78.5-12Z
    M3-8.5L23-21 15-8ZM66-3.4V-10H69V-3.4Z
    """
  :falkor     => """
    M0-8.5L20-7.5 22-11H25L24-15H27V-16H33L34-26H35L37-16H42V-11H50L51-18H57L59-11H68V-7.5H76
    V-3.5H93L96-14H97.5L95.5-3.5H100L99 2Q92 5.5 82 5.5H10Q7 5 6 1Z
    """
}

// How far each reaches above its middle or its waterline, in the same units.
table rise(landmark: Landmark) -> F64 {
  :squid or :whale => 7.0
  :calypso         => 29.0
  :challenger      => 31.0
  :falkor          => 26.0
}

// How far each reaches below it.
table draft(landmark: Landmark) -> F64 {
  :squid      => 7.2
  :whale      => 13.0
  :calypso    => 6.0
  :challenger => 5.0
  :falkor     => 5.5
}

table details(landmark: Landmark) -> Str {
  :squid      => "M39.5-.5a1.5 1.5 0 1 0 0-.1"
  :whale      => "M0-1Q12-.5 20 1.5M21 0a.6 .6 0 1 0 0-.1M5 1.5Q14 4 27 4.4M9 3.6Q17 5.6 27 6"
  :calypso    => "M4 0H99M32-19V-29M29-25H35M1-9L32-29 62-13M27-17.5h9v2h-9ZM26-11h33v2h-33Z"
  :challenger => "M16 0H98M30-3.5V-29M54-3.2V-31M78-3.6V-26M0-8.5L30-29 54-31 78-26 100-4.6"
  :falkor     => "M5.5 0H99M31-22H39M25.5-14h14v1.5h-14ZM25-9.5h40v1.2h-40ZM43.5-13.5a2.4 2.4 0 1 0 0-.1"
}
