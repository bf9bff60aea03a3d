import ./helpers { finished_dive, order_of }
import ./sea { Sea }

test "the layers and the gaps are counted across repeats" {
  turn: List<Layer> = [:upper, :middle, :deep, :upper]
  expect layers_fished(order_of("OFFFSF")) == turn + turn
  expect layers_fished(order_of("F")) == [:deep, :deep]
  expect layers_fished(order_of("FSO")) == [:middle, :upper]
  expect longest_gap(order_of("SSFFOSO") + order_of("SSFFOSO")) == 5
}

test "each piece of advice is given where taking it helps" {
  (sea, before, advice, after) = each(
    (Sea.monterey, "SO", Advice.add_feeder, "SFO"),
    (Sea.monterey, "SFFO", Advice.reach(:deep), "SSFFFO"),
    (Sea.monterey, "SSSSSSOFFF", Advice.close_gap(7), "SSSOFFF"),
    (Sea.monterey, "SSOFFF", Advice.swim_faster, "SSOFFFS"),
    (Sea.gulf, "SFO", Advice.reach(:middle), "SFFO"),
    (Sea.gulf, "SFFO", Advice.fish_more(:upper), "FSFFO"),
    (Sea.gulf, "OFFF", Advice.fine_tune, "OOFFF"),
  )
  dive = finished_dive(sea, before)
  expect advise(dive) == advice
  expect finished_dive(sea, after).colony.meters() > dive.colony.meters()
}

test "a colony that stops growing partway through a gap is told of the members that it had" {
  dive = finished_dive(:gulf, "SSSSFFO")
  expect dive.colony.meters() == 7 and advise(dive) == :close_gap(3)
}

// Later repeats of this feeder have a float ahead of them, but the first has only the founders.
test "a layer that only the order's first turn fishes isn't called unfished" {
  dive = finished_dive(:gulf, "FSO")
  expect body.layer_reached(dive.sags()[4]) == :middle
  expect advise(dive) == :fish_more(:middle)
}
