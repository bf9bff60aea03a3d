// Suggests what to try after a dive. The suggestions are rules of thumb, but the facts that they
// rest on have to be true.
import ./body
import ./dive { Dive }
import ./order { Kind, Order, founders, kind_at }
import ./sea { Layer }

pub type Advice =
  | add_feeder
  | reach(Layer)
  | close_gap(members: Int)
  | fish_more(Layer)
  | swim_faster
  | fine_tune

// Little food gets through a run of this many members with no feeder.
const long_gap = 5

// A layer is wasted if more than this share of all the prey got away through it.
const wasted_percent = 15

// In centimeters a beat.
const brisk_speed = 55

spec fn has_gap(kinds: [Kind], size: Int) -> Bool {
  any end in size..=kinds.size {
    size >= 0 and every place in end - size..end { kinds[place] != :feeder }
  }
}

// The layer that a feeder at `place` fishes, once the members behind it have budded.
spec fn layer_below(order: Order, place: Size) -> Layer {
  if kind_at(order, place - 1) == :float or kind_at(order, place + 1) == :float { return :upper }
  if kind_at(order, place - 2) == :float or kind_at(order, place + 2) == :float { return :middle }
  :deep
}

pub fn advise(dive: Dive) -> Advice {
  spec written = dive.colony.order
  claim (result is :add_feeder) == not written.has(:feeder)
  claim if result is :close_gap(size) { has_gap(dive.colony.members.map(it => it.kind), size) }

  // Every later turn of the order hangs as the second does.
  claim if result is :reach(layer) {
    every place in founders.size..founders.size + 2 * written.size {
      kind_at(written, place) != :feeder or layer_below(written, place) != layer
    }
  }

  order = dive.colony.order
  if not order.has(:feeder) { return :add_feeder }
  wasted = wasted_layers(dive)
  fished = layers_fished(order)
  if wasted.first_where(layer => not fished.has(layer)) is some(layer) { return :reach(layer) }
  if longest_gap(order + order) >= long_gap {
    // The colony may have stopped growing before it had the whole of that gap.
    return :close_gap(longest_gap(dive.colony.members.map(member => member.kind)))
  }

  if wasted.first() is some(layer) { return :fish_more(layer) }
  if dive.water.drifted < brisk_speed * dive.beat { :swim_faster } else { :fine_tune }
}

// The worst comes first.
fn wasted_layers(dive: Dive) -> List<Layer> {
  prey = Layer.all.sum(layer => dive.haul(layer).caught + dive.haul(layer).missed)
  wasted = Layer.all.filter(layer => dive.haul(layer).missed * 100 > prey * wasted_percent)
  wasted.sorted_by(layer => -dive.haul(layer).missed)
}

// The first turn hangs from the founders, and the rest from the turn before. The nearest float may
// also be in the next turn, so this lays out three to look at two.
fn layers_fished(order: Order) -> List<Layer> {
  claim every place in founders.size..founders.size + 2 * order.size {
    kind_at(order, place) != :feeder or result.has(layer_below(order, place))
  }

  kinds = List.filled_by(founders.size + 3 * order.size, place => kind_at(order, place))
  sags = body.sags(kinds)
  var layers = List<Layer>()
  for place in founders.size..founders.size + 2 * order.size {
    if kinds[place] == :feeder { layers.push(body.layer_reached(sags[place])) }
  }

  layers
}

fn longest_gap(kinds: [Kind]) -> Int {
  claim has_gap(kinds, result)

  var longest = 0, run = 0
  for at, kind in kinds {
    invariant 0 <= run <= at and every place in at - run..at { kinds[place] != :feeder }

    run = if kind == :feeder { 0 } else { run + 1 }
    longest = max(longest, run)
  }

  longest
}
