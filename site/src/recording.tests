import ./helpers { finished_dive, finished_recording, order_of, played_to, played_to_the_break }
import ./ledger { Ledger }
import ./order { spell }
import ./sea { Layer }

type Move = play(beats: u8) | go_to(beat: i16) | go_back(beats: u8) | finish
type Moves = List<Move> where it.size <= 8

fn expect_same(one: Dive, other: Dive) {
  expect one.beat == other.beat and one.colony == other.colony
  expect one.water.meters == other.water.meters and one.water.drifted == other.water.drifted
  expect one.condition() == other.condition()
}

// The model keeps two numbers, and plays the dive from its release to show a beat.
test "however a beat is reached, it's the one that plain play gives, and so is the ending" (
  sea: Sea,
  order: Order,
  moves: Moves,
) {
  set_time_limit(120s)
  ending = played_to_the_break(sea, order)
  var recording = Recording(sea, order), shown = 0, furthest = 0
  for move in moves {
    match move {
      :play(beats) => {
        for _ in 0..beats { recording.step() }
        shown = min(shown + beats, ending.beat)
      }
      :go_to(beat) => {
        recording.go_to(beat)
        shown = min(max(Int(beat), 0), furthest)
      }
      :go_back(beats) => {
        recording.go_to(recording.shown_beat - beats)
        shown = max(shown - beats, 0)
      }
      :finish => {
        recording.finish()
        shown = ending.beat
      }
    }

    furthest = max(furthest, shown)
    expect (recording.shown_beat, recording.furthest_beat()) == (shown, furthest)
    expect recording.is_finished() == (furthest == ending.beat)
    expect_same(recording.shown(), played_to(sea, order, shown))
  }

  recording.finish()
  expect_same(recording.shown(), ending)
}

test "skipping to the break gives the same dive as watching it" (
  sea: Sea,
  order: Order,
  beats: u8,
) {
  set_time_limit(120s)
  var skipped = Recording(sea, order)
  for _ in 0..beats { skipped.step() }
  skipped.finish()
  watched = played_to_the_break(sea, order)
  expect_same(skipped.shown(), watched)
  expect Layer.all.all(layer => skipped.shown().haul(layer) == watched.haul(layer))
}

test "at every beat, each unit caught is stored, spent or lost, and none is lost before the break" {
  var recording = finished_recording(:ningaloo, each("OFFF", "SSFFSS"))
  for beat in reverse 0..=recording.furthest_beat() {
    recording.go_to(beat)
    Ledger { caught, swimmers, feeders, floats, buds, stored, lost } =
      Ledger(recording.shown().colony)
    expect caught == swimmers + feeders + floats + buds + stored + lost
    expect lost == 0 or beat == recording.furthest_beat()
  }
}

test "any member can be added until the order repeats, and then only one that fits the chain" {
  // SFO buds its second swimmer in beat 20, and its second feeder in beat 25.
  (letters, beat, addable) = each(
    ("SFO", 0, "SFO"),
    ("SFO", 19, "SFO"),
    ("SFO", 20, "S"),
    ("SFO", 25, ""),
    ("FF", 300, "F"),
    ("SFOSFOSFO", 30, "SFO"),
    ("SFOSFOSFOF", 0, ""),
  )
  var recording = Recording(:monterey, order_of(letters))
  for _ in 0..300 { recording.step() }
  recording.go_to(beat)
  expect spell(Kind.all.filter(kind => recording.order_with(kind) is not none)) == addable
}

test "nothing can be added to a finished dive, whichever beat is shown" {
  var recording = finished_recording(:monterey, "SFO")
  recording.go_to(each(0, 7, 695))
  expect not recording.add(each(Kind.all)) and recording.furthest_beat() == 695
}

fn expect_same_but_for_order(one: Dive, other: Dive) {
  expect one.beat == other.beat and one.colony.members == other.colony.members
  expect one.water.meters == other.water.meters and one.water.drifted == other.water.drifted
  expect one.condition() == other.condition()
  expect Layer.all.all(layer => one.haul(layer) == other.haul(layer))
}

type EarlyBeat = Int where 0 <= it <= 60
type Additions = List<(EarlyBeat, Kind)> where it.size <= 4

test "adding changes no beat up to the one shown, and the dive ends as the longer order's does" (
  sea: Sea,
  order: Order,
  additions: Additions,
) {
  set_time_limit(120s)
  var recording = Recording(sea, order), letters = spell(order)
  for (beat, kind) in additions {
    for _ in 0..60 { recording.step() }
    recording.go_to(beat)
    before = copy recording
    chain = spell(before.shown().colony.members.map(member => member.kind))
    fits = ("OSFF" + (letters + kind.letter).repeat(chain.size)).starts_with(chain)
    is_added = recording.add(kind)
    expect is_added == (fits and letters.size < 10 and not before.is_finished())
    if is_added { letters.add(kind.letter) }
    expect recording.shown_beat == before.shown_beat
    expect recording.furthest_beat()
      == if is_added { before.shown_beat } else { before.furthest_beat() }
    for dive in recording.beats {
      expect_same_but_for_order(dive, before.beats[dive.beat])
      expect spell(dive.colony.order) == letters
    }
  }

  recording.finish()
  expect_same(recording.shown(), finished_dive(sea, letters))
}
