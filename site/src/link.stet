// A link carries a sea and an order. That's enough for a friend to see the very same dive.
import browser
import router
import ./order { Order, read_order, spell }
import ./sea { Sea }

pub fn link_to(sea: Sea, order: Order) -> Text {
  "{window.location.origin}{window.location.pathname}?sea={sea.name}&order={spell(order)}"
}

pub fn linked_sea() -> Sea? { Sea.from_name(try router.query("sea")) }

pub fn linked_order() -> Order? { read_order(try router.query("order")) }
