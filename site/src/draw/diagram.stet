// The diagram that's left after a break. Each column is about the member that's drawn above it.
import browser
import ../colony { Colony }
import ../member { Member }
import ./camera { Camera }
import ./paint { Color, Pen, Point, bud_green, color_of, food_gold, hunger_red, label, mist }

// One of the diagram's three bands. `most` units of food fill its height.
type Band { bottom: F64, height: F64, most: Int }

fn Band.pixels(self, units: Int) -> F64 { @height * F64(units) / F64(max(@most, 1)) }

pub fn draw_diagram(pen: Pen, camera: Camera, colony: Colony) {
  draw_lost_stretch(pen, camera, colony)
  draw_catches(pen, camera, colony.members)
  draw_flows(pen, camera, colony.members)
  draw_uses(pen, camera, colony)
}

fn start_band(pen: Pen, camera: Camera, row: Int, title: Str, amounts: [Int]) -> Band {
  room = (camera.height - camera.diagram_top() - 34.0) / 3.0
  top = camera.diagram_top() + room * F64(row)
  band = Band { bottom: top + room, height: room - 26.0, most: amounts.max() else 0 }
  label(pen, "{title} (up to {band.most} units)", Point { x: camera.width * 0.05, y: top + 18.0 })
  band
}

// Draws a bar in a member's column, on top of `base` units that are already there.
fn draw_bar(pen: Pen, camera: Camera, band: Band, place: Int, base: Int, units: Int, color: Color) {
  (left, right) = (camera.x(F64(place) + 0.12), camera.x(F64(place) + 0.88))
  pen.fill_style = color.css(1)
  pen.fill_rect(left, band.bottom - band.pixels(base), right - left, -band.pixels(units))
}

fn draw_catches(pen: Pen, camera: Camera, members: [Member]) {
  catches = members.map(member => member.caught)
  band = start_band(pen, camera, 0, "Where food was caught", catches)
  pen.fill_style = mist.css(0.25)
  pen.fill_rect(camera.x(0.0), band.bottom, camera.x(F64(members.size)) - camera.x(0.0), 1)
  for place, units in catches { draw_bar(pen, camera, band, place, 0, units, food_gold) }
}

// Between each two members, an arrowhead points the way that the food went on balance.
fn draw_flows(pen: Pen, camera: Camera, members: [Member]) {
  flows = members.map(member => member.passed_behind)
  band = start_band(pen, camera, 1, "Which way it was passed", flows.map(units => units.abs()))
  middle = band.bottom - band.height / 2.0
  for place, units in flows {
    (joint, reach) = (F64(place + 1), if units > 0 { 0.45 } else { -0.45 })
    pen.fill_style = (if units > 0 { food_gold } else { mist }).css(1)
    pen.begin_path()
    pen.move_to(camera.x(joint + reach), middle)
    pen.line_to(camera.x(joint - reach), middle - band.pixels(units) / 2.0)
    pen.line_to(camera.x(joint - reach), middle + band.pixels(units) / 2.0)
    pen.fill()
  }
}

fn draw_uses(pen: Pen, camera: Camera, colony: Colony) {
  totals = colony.members.map(member => member.eaten + member.spent_on_bud + member.store)
  band = start_band(pen, camera, 2, "Where it ended up", totals)
  for place, member in colony.members {
    var base = 0
    for (units, color) in [
      (member.eaten, color_of(member.kind)),
      (member.spent_on_bud, bud_green),
      (member.store, if colony.is_lost(place) { hunger_red } else { food_gold }),
    ] {
      draw_bar(pen, camera, band, place, base, units, color)
      base += units
    }
  }
}

fn draw_lost_stretch(pen: Pen, camera: Camera, colony: Colony) {
  first_lost = colony.break_at else return
  (left, right) = (camera.x(F64(first_lost)), camera.x(F64(colony.meters())))
  top = camera.diagram_top()
  pen.fill_style = hunger_red.css(0.12)
  pen.fill_rect(left, top, right - left, camera.height - top)
  pen.fill_style = hunger_red.css(0.7)
  pen.fill_rect(left, top, 1, camera.height - top)
  middle = min((left + right) / 2.0, camera.width - 32.0)
  label(pen, "Broke off", Point { x: middle, y: top - 5.0 }, color: hunger_red, align: :center)
}
