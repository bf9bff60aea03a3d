import ./helpers { finished_dive, order_of, played_to_the_break }
import ./ledger { Ledger }
import ./order { founders }

test "every dive ends, and its food is just the prey that it caught" (sea: Sea, order: Order) {
  set_time_limit(120s)
  dive = played_to_the_break(sea, order)
  expect dive.is_over()
  ledger = Ledger(dive.colony)
  expect ledger.caught == sea.prey_units * Layer.all.sum(layer => dive.haul(layer).caught)
  expect ledger.buds == 5 * (dive.colony.meters() - founders.size)
}

test "the same order always has the same fate" {
  expect finished_dive(:monterey, "SFO").colony == finished_dive(:monterey, "SFO").colony
}

fn meters(sea: Sea, letters: Str) -> Int { finished_dive(sea, letters).colony.meters() }

test "the same members do better in a better order" {
  expect meters(:monterey, "SSOFFF") > meters(:monterey, "OFSFSF") + 20
}

test "each sea favors its own order" {
  expect meters(:monterey, "SSOFFF") > max(meters(:monterey, "OFFFO"), meters(:monterey, "SSFFSS"))
  expect meters(:gulf, "OFFFO") > max(meters(:gulf, "SSOFFF"), meters(:gulf, "SSFFSS"))
  expect meters(:ningaloo, "SSFFSS") > max(meters(:ningaloo, "SSOFFF"), meters(:ningaloo, "OFFFO"))
}

test "prey in a layer that no tentacle reaches all drifts past" {
  // With no floats behind the head, no feeder is next to one.
  dive = finished_dive(:monterey, "SF")
  expect dive.haul(:upper).caught == 0 and dive.haul(:upper).missed > 100
  expect dive.haul(:deep).caught > dive.haul(:deep).missed
}

fn prey_between(water: Water, layer: Layer, from: Int, to: Int) -> Int {
  var count = 0
  for place in from..to { count += water.prey_at(place).count(it => it == layer) }
  count
}

fn expect_each_animal_counted_once(sea: Sea, order: Order) {
  var dive = Dive(sea, order)
  var arrived = List<Layer>(), farthest_touched = founders.size
  while not dive.is_over() {
    meters_before = dive.water.drifted / 100
    dive.step()
    if dive.water.drifted / 100 > meters_before { arrived.extend(dive.water.prey_at(0)) }
    farthest_touched = max(farthest_touched, dive.colony.meters() - dive.water.drifted / 100)
    expect Layer.all.all(layer => dive.haul(layer).missed >= 0)
  }

  for layer in Layer.all {
    met = arrived.count(it => it == layer) + prey_between(Water(sea), layer, 0, farthest_touched)
    counted = dive.haul(layer).caught + dive.haul(layer).missed
    expect met == counted + prey_between(dive.water, layer, 0, dive.colony.meters())
  }
}

// A bud can overtake prey that has only just passed the tail.
test "each animal that the colony meets is caught, gone or still below it, and only once" {
  expect_each_animal_counted_once(
    each(Sea.monterey, Sea.ningaloo),
    order_of(each("SFO", "F", "SSOFFF")),
  )
}

test "any dive counts each animal once, in its own layer" (sea: Sea, order: Order) {
  set_time_limit(120s)
  expect_each_animal_counted_once(sea, order)
}
