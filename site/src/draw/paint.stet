// The colors and small shapes that all the drawings share. style.css repeats these colors.
import browser
import math { tau }
import ../order { Kind }

pub type Pen = CanvasRenderingContext2D

pub data Point { x: F64, y: F64 }

pub fn Point.toward(self, other: Point, share: F64) -> Point {
  Point { x: mix(@x, other.x, share), y: mix(@y, other.y, share) }
}

pub data Color { red: F64, green: F64, blue: F64 }

pub fn Color.new(red: F64, green: F64, blue: F64) -> Color { Color { red, green, blue } }

pub fn Color.css(self, opacity: F64) -> Text {
  "rgb({@red.round()} {@green.round()} {@blue.round()} / {opacity.to_fixed(2)})"
}

pub fn Color.toward(self, other: Color, share: F64) -> Color {
  Color(mix(@red, other.red, share), mix(@green, other.green, share), mix(@blue, other.blue, share))
}

pub const food_gold = Color(255, 209, 102)
pub const hunger_red = Color(255, 84, 72)
pub const bud_green = Color(126, 240, 176)
pub const mist = Color(170, 205, 235)

pub table color_of(kind: Kind) -> Color {
  :swimmer => Color(84, 214, 255)
  :feeder  => Color(255, 128, 200)
  :float   => Color(176, 160, 255)
}

pub fn mix(from: F64, to: F64, share: F64) -> F64 { from + (to - from) * share }

pub fn fraction(number: F64) -> F64 { number - number.floor() }

// A number from 0 to 1 that looks random, but is the same in every frame.
pub fn scatter(index: Int) -> F64 { fraction((F64(index) * 12.9898).sin() * 43758.5453) }

// Matches the canvas's pixels to the screen's, and returns its width and height in CSS pixels.
pub fn fit(pen: Pen) -> (F64, F64) {
  (canvas, ratio) = (pen.canvas, min(window.device_pixel_ratio, 2.0))
  (width, height) = (F64(canvas.client_width), F64(canvas.client_height))
  across = (width * ratio).to_int_clamped(1, 16384)
  down = (height * ratio).to_int_clamped(1, 16384)
  if canvas.width != across { canvas.width = across }
  if canvas.height != down { canvas.height = down }
  pen.set_transform(ratio, 0, 0, ratio, 0, 0)
  (width, height)
}

pub fn dot(pen: Pen, at: Point, radius: F64) {
  pen.begin_path()
  pen.arc(at.x, at.y, radius, 0, tau)
  pen.fill()
}

pub fn glow(pen: Pen, at: Point, radius: F64, color: Color, strength: F64) {
  light = pen.create_radial_gradient(at.x, at.y, 0, at.x, at.y, radius)
  light.add_color_stop(0, color.css(strength))
  light.add_color_stop(0.4, color.css(strength * 0.3))
  light.add_color_stop(1, color.css(0))
  pen.fill_style = light
  dot(pen, at, radius)
}

const label_font = "12px system-ui, sans-serif"

pub fn label(pen: Pen, text: Str, at: Point, color: Color = mist, align: CanvasTextAlign = :left) {
  pen.font = label_font
  pen.text_align = align
  pen.fill_style = color.css(0.9)
  pen.fill_text(text, at.x, at.y)
}

pub fn label_width(pen: Pen, text: Str) -> F64 {
  pen.font = label_font
  pen.measure_text(text).width
}

pub data Area { left: F64, top: F64, width: F64, height: F64 }

const swatch_size = 9.0

// A label that's placed before it's drawn, so that what's behind it can be cleared. One in a key
// starts with a swatch of its color.
pub data Label {
  text: Text,
  at: Point,
  color: Color = mist,
  align: CanvasTextAlign = :left,
  swatch: Color? = none,
}

fn Label.indent(self) -> F64 {
  if @swatch is none { 0.0 } else { swatch_size + 4.0 }
}

pub fn Label.draw(self, pen: Pen) {
  if @swatch is some(color) {
    pen.fill_style = color.css(1)
    pen.fill_rect(@at.x, @at.y - swatch_size, swatch_size, swatch_size)
  }

  label(pen, @text, Point { ..@at, x: @at.x + @indent() }, color: @color, align: @align)
}

pub fn Label.area(self, pen: Pen) -> Area {
  width = @indent() + label_width(pen, @text)
  overhang = match @align {
    :center => width / 2.0
    :right => width
    else => 0.0
  }

  Area { left: @at.x - overhang, top: @at.y - 11.0, width, height: 15.0 }
}
