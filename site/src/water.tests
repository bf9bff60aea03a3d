import ./sea { swarm_ends_at }

test "prey moves one member toward the tail for each whole meter of drift" {
  start = Water(:monterey)
  var water = copy start
  expect not water.drift(60, 1)
  expect water.meters == start.meters
  expect water.drift(60, 2)
  for place in 0..100 { expect water.prey_at(place + 1) == start.prey_at(place) }
}

test "prey can be taken once, and only from its own layer" {
  var water = Water(:monterey)
  (place, layer) = (each(0..10), each(Layer.upper, Layer.deep))
  before: List<Layer> = water.prey_at(place)
  expect water.take_prey(place, layer) == before.has(layer)
  expect not water.take_prey(place, layer)
  expect water.prey_at(place) == before.filter(other => other != layer)
}

fn count_prey(sea: Sea, layer: Layer) -> Int { Water(sea).meters.count(it => it.has(layer)) }

test "each sea has its prey where its description says" {
  for layer in Layer.all { expect count_prey(:monterey, layer) > 120 }
  expect count_prey(:gulf, :upper) > 5 * count_prey(:gulf, :deep)
  expect count_prey(:ningaloo, :deep) > 5 * count_prey(:ningaloo, :upper)
}

test "the swarm thins steadily, and then brings no more prey" {
  expect [0, 450, 675, 900, 5000].map(swarm_at) == [100, 100, 50, 0, 0]
  var water = Water(:gulf)
  for _ in 0..meters_followed { _ = water.drift(top_speed, swarm_ends_at) }
  expect water.meters.all(layers => layers.is_empty())
}
