test "the order starts behind the founders, and repeats" {
  order: Order = [:feeder, :float, :swimmer]
  expect spell(List.filled_by(11, place => kind_at(order, place))) == "OSFF" + "FOSFOSF"
}

test "an order reads back from its letters" (order: Order) {
  expect read_order(spell(order)) == order
}

test "letters that aren't an order are refused" {
  expect read_order(each("", "SFX", "sfo", "S F", "SFÖ", "SFOSFOSFOSF")) is none
}
