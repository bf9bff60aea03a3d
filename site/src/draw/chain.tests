import ../dive { Dive }
import ../order { Order }
import ../sea { Sea }
import ../helpers { finished_dive, played_to_the_break }

// The canvas on a phone, on a laptop, at its lowest and on a large screen.
const canvases = [(390.0, 448.0), (920.0, 456.0), (536.0, 352.0), (2200.0, 1150.0)]

fn expect_lost_piece_in_its_place(dive: Dive) {
  (members, first_lost) = (dive.colony.members, dive.colony.break_at else panic("it's unbroken"))
  var scene = Scene { seconds_since_break: 60.0 }
  scene.follow(members, 60.0)
  scene.frame_ending(members.size, 60.0)
  for (width, height) in canvases {
    camera = scene.camera(width, height)
    (left, right) = (camera.x(F64(first_lost)), camera.x(F64(members.size)))
    for second in 0..9 {
      scene.seconds = F64(second)
      var figures =
        List.filled_by(members.size, place => figure_of(camera, scene, members[place], place))
      set_adrift(edit figures[first_lost..], camera, scene.parting())
      for figure in figures[first_lost..] {
        // A float stands this far above the stem, a feeder hangs this far below, and a lure glows.
        expect figure.at.y - figure.size * 1.06 >= 84.0
        lowest = max(figure.at.y + figure.size * 0.92, figure.tip_y + 3.0 + figure.size * 0.22)
        expect lowest <= camera.diagram_top() - 17.0
        for step in 0..=10 { expect left < figure.on_tentacle(F64(step) / 10.0).x < right }
      }
    }
  }
}

test "a lost tail, or a whole lost colony, lies over its columns and between the lines of text" {
  (sea, letters) = each((Sea.ningaloo, "SSFFSS"), (Sea.ningaloo, "OFFF"), (Sea.gulf, "SSSOF"))
  expect_lost_piece_in_its_place(finished_dive(sea, letters))
}

test "so does any dive's lost piece" (sea: Sea, order: Order) {
  set_time_limit(120s)
  expect_lost_piece_in_its_place(played_to_the_break(sea, order))
}
