import ./helpers { finished_recording }
import ./order { Order, spell }
import ./sea { Sea }

fn moments_in(sea: Sea, letters: Str) -> List<(Event, Int)> {
  moments_of(finished_recording(sea, letters).beats).map(it => (it.event, it.beat))
}

test "the moments are sorted by beat, and those that never came are left out" {
  expect moments_in(:monterey, "SFO") == [
    (:outgrew(:squid), 63),
    (:outgrew(:whale), 390),
    (:last_bud, 395),
    (:first_starving, 644),
    (:broke, 695),
  ]
  expect moments_in(:gulf, "SSSOF") == [(:last_bud, 95), (:first_starving, 206), (:broke, 770)]
}

test "a landmark comes before the last bud of the same beat" {
  expect moments_in(:ningaloo, "SOF")
    == [(:first_starving, 120), (:outgrew(:squid), 153), (:last_bud, 153), (:broke, 230)]
}

test "a colony that's just as long as Calypso has no moment for it" {
  listed = moments_in(:monterey, "SSFFSS").map(moment => moment.0)
  expect listed.has(:outgrew(:whale)) and not listed.has(:outgrew(:calypso))
}

test "any dive has the moments that someone watching it would note down" (sea: Sea, order: Order) {
  set_time_limit(120s)
  var dive = Dive(sea, order), noted = List<(Event, Int)>(), has_starved = false
  while not dive.is_over() {
    length = dive.colony.members.size
    dive.step()
    if dive.colony.members.size > length {
      for landmark in Landmark.all {
        if landmark.meters == length { noted.push((:outgrew(landmark), dive.beat)) }
      }

      noted.retain(moment => moment.0 != :last_bud)
      noted.push((:last_bud, dive.beat))
    }

    if not has_starved and dive.colony.members.any(member => member.hunger == 30) {
      has_starved = true
      noted.push((:first_starving, dive.beat))
    }
  }

  noted.push((:broke, dive.beat))
  expect moments_in(sea, spell(order)) == noted
}
