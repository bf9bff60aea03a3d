// The diagram that's left after a break. Each column is about the member that's drawn above it.
import browser
import ../colony { Colony }
import ../landmarks { companion }
import ../member { Member }
import ./camera { Camera }
import ./layout
import ./paint {
  Color, Label, Pen, Point, bud_green, color_of, food_gold, hunger_red, label_width, mist,
}

// One of the diagram's three bands. `most` units of food fill its height.
type Band { bottom: F64, height: F64, most: Int }

fn Band.pixels(self, units: Int) -> F64 { @height * F64(units) / F64(max(@most, 1)) }

// A band's title is followed by the key to its colors.
data Heading { subject: Text, most: Int, keys: List<(Text, Color)> }

fn Heading.title(self) -> Text { "{@subject} (up to {@most.with_commas()} units)" }

// Where the diagram's parts go.
pub type Diagram { pub readonly labels: List<Label>, bands: List<Band> = [] }

pub fn Diagram.new(pen: Pen, camera: Camera, colony: Colony) -> Diagram {
  var diagram = Diagram { labels: captions(pen, camera, colony) }
  diagram.add_bands(pen, camera, headings(colony.members))
  diagram
}

pub fn Diagram.draw(self, pen: Pen, camera: Camera, colony: Colony) {
  for label in @labels { label.draw(pen) }
  draw_catches(pen, camera, @bands[0], colony.members)
  draw_flows(pen, camera, @bands[1], colony.members)
  draw_uses(pen, camera, @bands[2], colony)
}

fn headings(members: [Member]) -> List<Heading> {
  [
    Heading {
      subject: "Where food was caught",
      most: members.map(member => member.caught).max() else 0,
      keys: [("Caught", food_gold)],
    },
    Heading {
      subject: "Which way it was passed",
      most: members.map(member => member.passed_behind.abs()).max() else 0,
      keys: [("To head", mist), ("To tail", food_gold)],
    },
    Heading {
      subject: "Where it ended up",
      most: members.map(member => member.eaten + member.spent_on_bud + member.store).max() else 0,
      keys: [
        ("Swimmers ate", color_of(:swimmer)),
        ("Feeders ate", color_of(:feeder)),
        ("Floats ate", color_of(:float)),
        ("Buds", bud_green),
        ("Stored", food_gold),
        ("Lost", hunger_red),
      ],
    },
  ]
}

// Places the headings, and shares the height that they leave among the bands.
fn Diagram.add_bands(edit self, pen: Pen, camera: Camera, all: [Heading]) {
  placed = all.map(heading => heading_labels(pen, camera, heading))
  padding = layout.heading_room_above + layout.heading_room_below
  depths = placed.map(labels => padding + (labels.last()?.at.y else 0.0))
  room = camera.height - camera.diagram_top() - layout.ruler_height - depths.sum()
  height = room / F64(all.size)
  var top = camera.diagram_top()
  for row, heading in all {
    baseline = top + layout.heading_room_above
    for label in placed[row] {
      @labels.push(Label { ..label, at: Point { ..label.at, y: baseline + label.at.y } })
    }

    top += depths[row] + height
    @bands.push(Band { bottom: top, height, most: heading.most })
  }
}

// A title and then its key, with y counted from the title's line. The entries wrap as words do.
fn heading_labels(pen: Pen, camera: Camera, heading: Heading) -> List<Label> {
  title = Label { text: heading.title(), at: Point { x: camera.left(), y: 0.0 } }
  var labels: List<Label> = [title]
  var next = Point { x: camera.left() + title.area(pen).width + layout.room_after_title, y: 0.0 }
  for (text, color) in heading.keys {
    var entry = Label { text, at: next, swatch: color }
    width = entry.area(pen).width
    if next.x + width > camera.width - layout.key_margin {
      entry.at = Point { x: camera.left(), y: next.y + layout.heading_line_height }
    }

    next = Point { ..entry.at, x: entry.at.x + width + layout.room_after_key }
    labels.push(entry)
  }

  labels
}

// Draws a bar in a member's column, on top of `base` units that are already there.
fn draw_bar(pen: Pen, camera: Camera, band: Band, place: Int, base: Int, units: Int, color: Color) {
  (left, right) = (camera.x(F64(place) + 0.12), camera.x(F64(place) + 0.88))
  pen.fill_style = color.css(1)
  pen.fill_rect(left, band.bottom - band.pixels(base), right - left, -band.pixels(units))
}

fn draw_catches(pen: Pen, camera: Camera, band: Band, members: [Member]) {
  catches = members.map(member => member.caught)
  pen.fill_style = mist.css(0.25)
  pen.fill_rect(camera.x(0.0), band.bottom, camera.x(F64(members.size)) - camera.x(0.0), 1)
  for place, units in catches { draw_bar(pen, camera, band, place, 0, units, food_gold) }
}

// Between each two members, an arrowhead points the way that the food went on balance.
fn draw_flows(pen: Pen, camera: Camera, band: Band, members: [Member]) {
  flows = members.map(member => member.passed_behind)
  middle = band.bottom - band.height / 2.0
  for place, units in flows {
    (joint, reach) = (F64(place + 1), if units > 0 { 0.45 } else { -0.45 })
    pen.fill_style = (if units > 0 { food_gold } else { mist }).css(1)
    pen.begin_path()
    pen.move_to(camera.x(joint + reach), middle)
    pen.line_to(camera.x(joint - reach), middle - band.pixels(units) / 2.0)
    pen.line_to(camera.x(joint - reach), middle + band.pixels(units) / 2.0)
    pen.fill()
  }
}

fn draw_uses(pen: Pen, camera: Camera, band: Band, colony: Colony) {
  for place, member in colony.members {
    var base = 0
    for (units, color) in [
      (member.eaten, color_of(member.kind)),
      (member.spent_on_bud, bud_green),
      (member.store, if colony.is_lost(place) { hunger_red } else { food_gold }),
    ] {
      draw_bar(pen, camera, band, place, base, units, color)
      base += units
    }
  }
}

pub fn draw_lost_stretch(pen: Pen, camera: Camera, colony: Colony) {
  first_lost = colony.break_at else return
  (left, right) = (camera.x(F64(first_lost)), camera.x(F64(colony.meters())))
  top = camera.diagram_top()
  pen.fill_style = hunger_red.css(0.12)
  pen.fill_rect(left, top, right - left, camera.height - top)
  pen.fill_style = hunger_red.css(0.7)
  pen.fill_rect(left, top, 1, camera.height - top)
}

// The landmark's name goes at its front, unless "Broke off" needs that room.
fn captions(pen: Pen, camera: Camera, colony: Colony) -> List<Label> {
  first_lost = colony.break_at else return []
  middle = (camera.x(F64(first_lost)) + camera.x(F64(colony.meters()))) / 2.0
  at = Point {
    x: min(middle, camera.width - layout.broke_off_edge_room),
    y: camera.diagram_top() - layout.captions_lift,
  }

  broke_off = Label { text: "Broke off", at, color: hunger_red, align: :center }
  landmark = companion(colony.meters())
  text = "{landmark.label}, {landmark.meters} m"
  if camera.left() + label_width(pen, text) + layout.broke_off_name_room < at.x {
    [broke_off, Label { text, at: Point { ..at, x: camera.left() } }]
  } else {
    right = camera.width - layout.name_margin
    [broke_off, Label { text, at: Point { ..at, x: right }, align: :right }]
  }
}
