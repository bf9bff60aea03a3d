import ./helpers { order_of }

fn chain(letters: Str, store: Int = 1) -> List<Member> {
  order_of(letters).map(kind => Member { kind, store })
}

test "the stem sags between floats, and droops behind the last one" {
  expect sags(order_of("OFFSFFOFFF")) == [0, 1, 2, 3, 2, 1, 0, 1, 2, 3]
  expect [1, 2, 3, 9].map(layer_reached) == [:upper, :middle, :deep, :deep]
}

test "a sag is the distance to the nearest float" (rest: List<Kind>) {
  all = order_of("O") + rest
  for place, sag in sags(all) {
    var nearest = place
    for other, kind in all {
      if kind == :float { nearest = min(nearest, (place - other).abs()) }
    }

    expect sag == nearest
  }
}

test "tentacles slow a colony more than floats do" {
  expect speed(chain("OSOO"), :monterey) == 20 + 160 / 4
  expect speed(chain("OSFF"), :monterey) == 20 + 160 / 10
}

test "swimmers pull harder in a row, up to the top speed" {
  expect speed(chain("SFSF"), :ningaloo) == 10 + 32
  expect speed(chain("SSFF"), :ningaloo) == 10 + 48
  expect speed(chain("SSSS"), :ningaloo) == 100
}

test "swimmers with no food leave the colony to the current" {
  expect speed(chain("SSFF", store: 0), :gulf) == 70
}
