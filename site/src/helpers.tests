import ./dive { Dive }
import ./order { Order, read_order }
import ./sea { Sea }

pub fn order_of(letters: Str) -> Order { read_order(letters) else panic("that isn't an order") }

pub fn finished_dive(sea: Sea, letters: Str) -> Dive {
  var dive = Dive(sea, order_of(letters))
  dive.finish()
  dive
}
