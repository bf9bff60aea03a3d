import ./member { patience }
import ./order { spell }

fn stores(colony: Colony) -> List<Int> { colony.members.map(member => member.store) }

test "a meal spreads by one member each beat" {
  var colony = Colony([:float])
  colony.feed(3, 24)
  colony.pass_food()
  expect stores(colony) == [0, 0, 8, 16]
  colony.pass_food()
  expect stores(colony) == [0, 3, 8, 13]
  colony.pass_food()
  expect stores(colony) == [1, 4, 8, 11]
  expect colony.members.map(member => member.passed_behind) == [-1, -5, -13, 0]
}

test "in ten beats a swimmer eats five units, a feeder two and a float one" {
  var colony = Colony([:float])
  colony.feed(2, 400)
  for _ in 0..5 { colony.pass_food() }
  for beat in 1..=10 { colony.eat(beat) }
  expect colony.members.map(member => member.eaten) == [1, 5, 2, 2]
}

test "hunger builds without food, and eases as slowly with it" {
  var colony = Colony([:float])
  for beat in 1..patience { colony.eat(beat) }
  expect not colony.members[3].is_starving()
  colony.eat(patience)
  expect colony.members[3].is_starving()
  colony.feed(3, 24)
  for beat in 1..=4 { colony.eat(beat) }
  expect colony.members.map(member => member.hunger) == [30, 30, 30, 26]
}

test "a feeder can't catch while it's reeling in, or while it's full" {
  var colony = Colony([:float])
  colony.feed(2, 41)
  colony.feed(3, 42)
  for beat in 1..=9 { colony.eat(beat) }
  expect not colony.members[2].can_catch()
  colony.eat(10)
  expect colony.members.map(member => member.can_catch()) == [false, false, true, false]
}

test "only food at the growing end pays for a bud" {
  var colony = Colony([:swimmer, :float])
  colony.feed(2, 500)
  colony.feed(3, 4)
  expect not colony.bud()
  for _ in 0..3 {
    colony.pass_food()
    expect colony.bud()
    expect not colony.bud()
  }

  expect spell(colony.members.map(member => member.kind)) == "OSFF" + "SOS"
}
