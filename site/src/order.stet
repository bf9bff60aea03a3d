// The kinds of member, and the repeating order in which they bud.
import json { Json }

// A member eats one unit of food every `beats_per_meal` beats.
pub table Kind | label: Str | letter: Str | beats_per_meal: Int | drag: Int {
  swimmer      | "Swimmer"  | "S"         | 2                   | 1
  feeder       | "Feeder"   | "F"         | 5                   | 4
  float        | "Float"    | "O"         | 10                  | 1
}

pub Kind is Json

pub const longest_order = 10

pub type Order = List<Kind> where 1 <= it.size <= longest_order

// Every colony is released as these members, from head to tail. The order begins behind them.
pub const founders: List<Kind> = [:float, :swimmer, :feeder, :feeder]

// The kind of the member at this place, where the head is at 0.
pub fn kind_at(order: Order, place: Size) -> Kind {
  claim if place < founders.size { result == founders[place] }
  claim every turn, kind in order {
    if place == founders.size + turn { result == kind }
  }

  if place < founders.size { founders[place] } else { order[(place - founders.size) % order.size] }
}

pub proof fn order_repeats(order: Order, place: Size, later: Size) {
  require place >= founders.size and later == place + order.size
  claim kind_at(order, later) == kind_at(order, place)
}

// An order as letters, such as "SFO", for links and the logbook.
pub fn spell(kinds: [Kind]) -> Text { kinds.map(kind => kind.letter).join("") }

pub fn read_order(letters: Str) -> Order? {
  var kinds = List<Kind>()
  for letter in letters.chars {
    kinds.push(try Kind.all.first_where(kind => kind.letter == "{letter}"))
  }

  Order.of(kinds)
}
