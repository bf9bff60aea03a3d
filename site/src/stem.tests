fn with_hunger(levels: [Int]) -> List<Member> {
  levels.map(hunger => Member { kind: :float, hunger })
}

test "it takes three starving members in a row to break the stem" {
  expect find_break(with_hunger([30, 30, 29, 30, 30, 0, 30])) is none
  expect find_break(with_hunger([0, 0, 30, 30, 30])) == 2
}

test "the stem parts ahead of the first hungry stretch that's starving" {
  expect find_break(with_hunger([9, 0, 1, 12, 30, 30, 30, 0, 30, 30, 30])) == 2
  expect find_break(with_hunger([1, 30, 30, 30])) == 0
}

test "a chain that's too short can't break, and one that's all starving breaks at the head" {
  expect find_break(with_hunger([30, 30][..each(0..=2)])) is none
  expect find_break(with_hunger([30, 30, 30, 30])) == 0
}
