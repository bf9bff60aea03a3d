test "each unit is put under its own heading" {
  var colony = Colony([:float])
  colony.feed(2, 400)
  for _ in 0..5 { colony.pass_food() }
  for beat in 1..=10 { colony.eat(beat) }
  expect colony.bud()
  expect Ledger(colony)
    == Ledger { caught: 400, swimmers: 5, feeders: 4, floats: 1, buds: 5, stored: 385 }
}

test "food behind a break is lost, and food ahead of it is still stored" {
  // Nothing is passed on once the chain has grown, so the swimmers starve between two fed feeders.
  var colony = Colony([:swimmer, :swimmer, :swimmer, :feeder])
  colony.feed(3, 900)
  while colony.meters() < 8 {
    colony.pass_food()
    _ = colony.bud()
  }

  colony.feed(7, 100)
  var beats = 0
  while not colony.is_broken() {
    beats += 1
    colony.eat(beats)
    colony.strain()
  }

  expect colony.break_at == 4
  expect Ledger(colony).lost == 100 - beats / 5
  expect Ledger(colony).stored == colony.members[..4].sum(member => member.store)
}
