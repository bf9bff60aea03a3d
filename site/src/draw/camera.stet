// Turns meters from the colony's head into pixels.

// The share of the canvas's width that's left clear ahead of the head.
const margin = 0.05

pub data Camera { width: F64, height: F64, meters_in_view: F64 }

pub fn Camera.pixels_per_meter(self) -> F64 { @width * (1.0 - margin) / @meters_in_view }

pub fn Camera.x(self, meters: F64) -> F64 { @width * margin + meters * @pixels_per_meter() }

// How large to draw a member. From far off they're drawn overlapping, so that they keep their
// shapes.
pub fn Camera.member_size(self, meters: F64) -> F64 {
  room = @x(meters + 0.5) - @x(meters - 0.5)
  min(min(room * 0.85 + 9.0, room * 2.6), @height * 0.12)
}

// The middle of a layer of prey, where the upper one is 0 and the deep one is 2.
pub fn Camera.layer_y(self, layer: F64) -> F64 { @height * (0.59 + 0.13 * layer) }
