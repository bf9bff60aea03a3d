// Dives with every order in every sea, and prints the table that's in README.md. How long a colony
// grows depends on the dice, which no proof follows, but there are few enough dives to run them
// all.
import parallel
import /site/src/advice { advise }
import /site/src/dive { Dive }
import /site/src/landmarks { next_to_outgrow }
import /site/src/ledger { Ledger }
import /site/src/order { Kind, Order, longest_order, spell }
import /site/src/sea { Sea }
import /site/src/water { meters_behind }

data Fate { order: Order, meters: Int, beat: Int }

// The shorter orders come first.
fn orders_up_to(longest: Int) -> List<Order> {
  var orders = List<Order>(), latest: List<List<Kind>> = [[]]
  for _ in 0..longest {
    latest = latest.flat_map(kinds => Kind.all.map(kind => kinds + [kind]))
    for kinds in latest {
      orders.push(Order.of(kinds) else panic("that isn't an order"))
    }
  }

  orders
}

test "each order is listed once" {
  expect orders_up_to(2).map(order => spell(order)).join(" ") == "S F O SS SF SO FS FF FO OS OF OO"
}

// Plays each beat, and then works out the report's ledger and advice, so a panic in any of those
// ends the survey. It leaves out what the page builds on the beats: Recording, Growth, moments_of
// and all that's drawn.
fn fate_of(sea: Sea, order: Order) -> Fate {
  var dive = Dive(sea, order)
  while not dive.is_over() { dive.step() }
  _ = Ledger(dive.colony)
  _ = advise(dive)
  Fate { order, meters: dive.colony.meters(), beat: dive.beat }
}

// Hardly any change to the rules leaves these totals as they were.
fn print_sample(orders: [Order]) {
  // Ten has no factor in common with the three kinds, so each kind turns up in each turn.
  sample = List.filled_by(orders.size / 10, index => orders[index * 10])
  for sea in Sea.all {
    fates = parallel.map(sample, order => fate_of(sea, order))
    (beats, meters) = (fates.sum(fate => fate.beat), fates.sum(fate => fate.meters))
    Console.print("{sea.label}: {fates.size} dives, {beats} beats, {meters} m")
  }

  Console.print("The water is followed for {meters_behind} m behind the head.")
}

fn main() -> u8 {
  orders = orders_up_to(longest_order)
  if Env.args().any(argument => argument == "sample") {
    print_sample(orders)
    return 0
  }

  Console.print("| Sea | Orders | Latest break | Longest colony | Outgrow the last ship |")
  Console.print("|-|-|-|-|-|")
  for sea in Sea.all {
    fates = parallel.map(orders, order => fate_of(sea, order))
    longest = fates.max_by(fate => fate.meters) else panic("there are no orders")
    latest = fates.max_by(fate => fate.beat) else panic("there are no orders")

    // A dive also looks at the meter of water behind the tail.
    if longest.meters >= meters_behind {
      Log.line("{spell(longest.order)} outgrows the water that's followed in {sea.label}.")
      return 1
    }

    cells: List<Text> = [
      sea.label,
      fates.size.with_commas(),
      "beat {latest.beat.with_commas()}",
      "{longest.meters} m",
      fates.count(fate => next_to_outgrow(fate.meters) is none).with_commas(),
    ]
    Console.print("| {cells.join(" | ")} |")
  }

  0
}
