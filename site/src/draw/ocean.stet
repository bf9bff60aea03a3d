// Draws the water, and the prey in it.
import browser
import ../sea { Layer, Sea }
import ../water { Water, meters_ahead }
import ./camera { Camera }
import ./paint { Area, Color, Pen, Point, dot, food_gold, fraction, glow, label, mist, scatter }

table tint(sea: Sea) -> Color {
  :monterey => Color(7, 42, 60)
  :gulf     => Color(9, 36, 84)
  :ningaloo => Color(24, 20, 58)
}

pub fn draw_water(pen: Pen, camera: Camera, sea: Sea) {
  depths = pen.create_linear_gradient(0, 0, 0, camera.height)
  depths.add_color_stop(0, tint(sea).css(1))
  depths.add_color_stop(0.6, "#040e1d")
  depths.add_color_stop(1, "#02060f")
  pen.fill_style = depths
  pen.fill_rect(0, 0, camera.width, camera.height)
  glow(pen, Point { x: camera.width * 0.6, y: -camera.height * 0.4 }, camera.height, mist, 0.2)
}

// Paints plain water over whatever has been drawn where this text is to go, and just around it.
pub fn clear_behind(pen: Pen, camera: Camera, sea: Sea, texts: [Area]) {
  pen.save()
  pen.begin_path()
  for text in texts {
    pen.round_rect(text.left - 6.0, text.top - 1.0, text.width + 12.0, text.height + 2.0, 4)
  }

  pen.clip()
  draw_water(pen, camera, sea)
  pen.restore()
}

// Marine snow sinks slowly, and the nearer flakes go by faster.
pub fn draw_snow(pen: Pen, camera: Camera, meters_drifted: F64, seconds: F64) {
  for flake in 1..=110 {
    nearness = 0.2 + scatter(flake)
    x = fraction(scatter(flake + 200) + meters_drifted * nearness * 0.008)
    y = fraction(scatter(flake + 400) + seconds * nearness * 0.006)
    pen.fill_style = mist.css(nearness * 0.22)
    dot(pen, Point { x: x * camera.width, y: y * camera.height }, 0.3 + nearness)
  }
}

pub fn draw_layers(pen: Pen, camera: Camera) {
  for layer in Layer.all {
    top = camera.layer_y(F64(Int(layer)) - 0.5)
    pen.fill_style = mist.css(0.08)
    pen.fill_rect(0, top, camera.width, 1)
    label(pen, layer.label, Point { x: 10.0, y: top + 15.0 })
  }
}

// `meters_drifted` may be ahead of the water's own count, which only moves on a beat.
pub fn draw_prey(
  pen: Pen,
  camera: Camera,
  sea: Sea,
  water: Water,
  meters_drifted: F64,
  seconds: F64,
) {
  shape = Path2D(prey_outline(sea))
  whole_meters = water.drifted / 100
  pen.fill_style = food_gold.css(0.75)
  for index, layers in water.meters {
    // Wrapping around keeps the prey coming while the page waits for a release.
    along = (F64(index - whole_meters) + meters_drifted) % F64(water.meters.size)
    meters = along - F64(meters_ahead)
    if meters > camera.meters_in_view + 1.0 { continue }
    for layer in layers {
      luck = scatter((index - whole_meters) * 3 + Int(layer))
      wiggle = (seconds * 3.0 + luck * 40.0).sin()
      size = 2.5 + camera.member_size(meters) * 0.13
      pen.save()
      pen.translate(
        camera.x(meters + fraction(luck * 9.0) * 0.5 - 0.25),
        camera.layer_y(F64(Int(layer)) + (luck - 0.5) * 0.5 + wiggle * 0.03),
      )
      pen.rotate(wiggle * 0.2)
      pen.scale(size / 10.0, size / 10.0)
      pen.fill(shape)
      pen.restore()
    }
  }
}

// Each is an SVG path, about 20 units long.
table prey_outline(sea: Sea) -> Str {
  :monterey => "M8-1Q0-6-7 1L-11 2-8 5-6 3Q-3 0-1 1L-2 4 1 1 1 4 3 1Q6 1 8 0L14 1 9-1 13-4Z"
  :gulf     => "M6 0Q3-4-3-1L-9-2-6 0-9 2-3 1Q3 4 6 0L5 4 1 8 4 3 4-3 1-8 5-4Z"
  :ningaloo => "M12 0Q8-6-7-1L-12-5-10 0-12 5-7 1Q8 6 12 0Z"
}
