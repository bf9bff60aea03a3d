// Draws all the food that was caught as one bar, which fans out to a row for each of its fates.
import browser
import ./paint { Color, Pen, food_gold }

pub data Ribbon { key label: Text, units: Int, color: Color }

const bar_width = 6.0

pub fn draw_ribbons(pen: Pen, ribbons: [Ribbon]) {
  (width, height) = paint.fit(pen)
  pen.clear_rect(0, 0, width, height)
  total = ribbons.sum(ribbon => ribbon.units)
  widest = ribbons.map(ribbon => ribbon.units).max() else return
  if total == 0 { return }

  // The widest ribbon nearly fills its row.
  row_height = height / F64(ribbons.size)
  per_unit = (row_height - 2.0) / F64(widest)
  var top = (height - F64(total) * per_unit) / 2.0
  pen.fill_style = food_gold.css(1)
  pen.fill_rect(0, top, bar_width, F64(total) * per_unit)
  for row, ribbon in ribbons {
    thickness = F64(ribbon.units) * per_unit
    end_top = (F64(row) + 0.5) * row_height - thickness / 2.0
    draw_ribbon(pen, ribbon.color, width - bar_width, top, end_top, thickness)
    top += thickness
  }
}

fn draw_ribbon(pen: Pen, color: Color, right: F64, top: F64, end_top: F64, thickness: F64) {
  (middle, bottom, end_bottom) = (right / 2.0, top + thickness, end_top + thickness)
  fade = pen.create_linear_gradient(0, 0, right, 0)
  fade.add_color_stop(0, food_gold.css(0.6))
  fade.add_color_stop(0.6, color.css(0.6))
  pen.fill_style = fade
  pen.begin_path()
  pen.move_to(bar_width, top)
  pen.bezier_curve_to(middle, top, middle, end_top, right, end_top)
  pen.line_to(right, end_bottom)
  pen.bezier_curve_to(middle, end_bottom, middle, bottom, bar_width, bottom)
  pen.fill()
  pen.fill_style = color.css(1)
  pen.fill_rect(right, end_top, bar_width, thickness)
}
