// Turns meters from the colony's head into pixels.
import ./layout { captions_height, gauges_depth }

// The share of the canvas's width that's left clear ahead of the head.
const margin = 0.05

// A lens enlarges the meter that's under it to about this many pixels.
const lens_pixels = 44.0

pub data Camera {
  width: F64,
  height: F64,
  meters_in_view: F64,
  lens_meters: F64 = 0.0,
  lens_strength: F64 = 0.0,
}

pub fn Camera.pixels_per_meter(self) -> F64 { @width * (1.0 - margin) / @meters_in_view }

// Where the head is, without the lens.
pub fn Camera.left(self) -> F64 { @width * margin }

fn Camera.plain_x(self, meters: F64) -> F64 { @left() + meters * @pixels_per_meter() }

// This ignores the lens, which follows the pointer and doesn't move what's right under it.
pub fn Camera.meters_at(self, x: F64) -> F64 { (x - @left()) / @pixels_per_meter() }

// The lens is a fisheye. It spreads out what's near it, and squeezes the rest toward the edges.
pub fn Camera.x(self, meters: F64) -> F64 {
  (plain, center) = (@plain_x(meters), @plain_x(@lens_meters))
  if not (0.0 < plain < @width and 0.0 < center < @width) { return plain }
  power = (lens_pixels / @pixels_per_meter() - 1.0).clamp(0.0, 6.0) * @lens_strength
  to_edge = if plain < center { -center } else { @width - center }
  share = (plain - center) / to_edge
  center + to_edge * (power + 1.0) * share / (power * share + 1.0)
}

pub fn Camera.member_room(self, meters: F64) -> F64 { @x(meters + 0.5) - @x(meters - 0.5) }

// How large to draw a member. From far off they're drawn overlapping, so that they keep their
// shapes.
pub fn Camera.member_size(self, meters: F64) -> F64 {
  room = @member_room(meters)
  min(min(room * 0.85 + 9.0, room * 2.6), @height * 0.12)
}

// The middle of a layer of prey, where the upper one is 0 and the deep one is 2.
pub fn Camera.layer_y(self, layer: F64) -> F64 {
  @height * (layout.upper_layer_level + layout.layer_step * layer)
}

pub fn Camera.diagram_top(self) -> F64 {
  gauges_depth + (@height - gauges_depth) * layout.lane_and_captions_share
}

// In the final picture, the colony keeps to a lane between the gauges and the captions, which has
// no text.
pub fn Camera.lane_height(self) -> F64 { @diagram_top() - captions_height - gauges_depth }

pub fn Camera.lane_y(self, share: F64) -> F64 { gauges_depth + @lane_height() * share }
