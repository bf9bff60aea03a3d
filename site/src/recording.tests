import ./helpers { finished_recording }
import ./ledger { Ledger }

type Move = play(beats: u8) | go_to(beat: i16) | go_back(beats: u8) | finish
type Moves = List<Move> where it.size <= 8

// The model keeps two numbers, and plays the dive from its release to show a beat.
fn played_to(sea: Sea, order: Order, beat: Int) -> Dive {
  var dive = Dive(sea, order)
  for _ in 0..beat { dive.step() }
  dive
}

fn expect_same(one: Dive, other: Dive) {
  expect one.beat == other.beat and one.colony == other.colony
  expect one.water.meters == other.water.meters and one.water.drifted == other.water.drifted
  expect one.condition() == other.condition()
}

test "however a beat is reached, it's the one that plain play gives, and so is the ending" (
  sea: Sea,
  order: Order,
  moves: Moves,
) {
  set_time_limit(120s)
  ending = played_to(sea, order, 2000)
  var recording = Recording(sea, order), shown = 0, furthest = 0
  for move in moves {
    match move {
      :play(beats) => {
        for _ in 0..beats { recording.step() }
        shown = min(shown + beats, ending.beat)
      }
      :go_to(beat) => {
        recording.go_to(beat)
        shown = min(max(Int(beat), 0), furthest)
      }
      :go_back(beats) => {
        recording.go_to(recording.shown_beat - beats)
        shown = max(shown - beats, 0)
      }
      :finish => {
        recording.finish()
        shown = ending.beat
      }
    }

    furthest = max(furthest, shown)
    expect (recording.shown_beat, recording.furthest_beat()) == (shown, furthest)
    expect recording.is_finished() == (furthest == ending.beat)
    expect_same(recording.shown(), played_to(sea, order, shown))
  }

  recording.finish()
  expect_same(recording.shown(), ending)
}

test "at every beat, each unit caught is stored, spent or lost, and none is lost before the break" {
  var recording = finished_recording(:ningaloo, each("OFFF", "SSFFSS"))
  for beat in reverse 0..=recording.furthest_beat() {
    recording.go_to(beat)
    Ledger { caught, swimmers, feeders, floats, buds, stored, lost } =
      Ledger(recording.shown().colony)
    expect caught == swimmers + feeders + floats + buds + stored + lost
    expect lost == 0 or beat == recording.furthest_beat()
  }
}
