// A link carries a sea and an order. That's enough for a friend to see the very same dive.
import browser
import router
import ./order { Kind, Order, read_order, spell }
import ./sea { Sea }

fn query_for(sea: Sea, kinds: [Kind]) -> Href { "?sea={sea.name}&order={spell(kinds)}" }

pub fn link_to(sea: Sea, order: Order) -> Text {
  "{window.location.origin}{window.location.pathname}{query_for(sea, order)}"
}

pub fn put_in_address(sea: Sea, kinds: [Kind]) { router.replace(query_for(sea, kinds)) }

pub fn linked_sea() -> Sea? { Sea.from_name(try router.query("sea")) }

pub fn linked_order() -> Order? { read_order(try router.query("order")) }
