// The record of finished dives, which is kept in the browser.
import json { Json }
import ./order { Order }
import ./sea { Sea }

pub data Entry { sea: Sea, order: Order, meters: Int }
pub Entry is Json

pub data Logbook { entries: List<Entry> = [] }
pub Logbook is Json

// The dives that can be read in a saved logbook, which may be damaged.
pub fn salvage(text: Str) -> Logbook { json.try_decode<Logbook>(text) else Logbook {} }

// An order has one entry for each sea, since it always has the same fate there.
pub fn Logbook.record(edit self, entry: Entry) {
  claim @entries.count(it => it.sea == entry.sea and it.order == entry.order) == 1
  claim @entries.has(entry)

  // No other dive is forgotten or made up.
  claim every other in old @entries {
    (other.sea == entry.sea and other.order == entry.order) or @entries.has(other)
  }

  claim every other in @entries { other == entry or (old @entries).has(other) }

  // Nor is one listed again.
  claim every other in old @entries {
    @entries.count(it => it == other) <= (old @entries).count(it => it == other)
  }

  @entries.retain(other => other.sea != entry.sea or other.order != entry.order)
  @entries.push(entry)
}

pub fn Logbook.entries_in(self, sea: Sea) -> List<Entry> {
  @entries.filter(entry => entry.sea == sea)
}

pub fn Logbook.longest_in(self, sea: Sea) -> Int? {
  claim every entry in @entries {
    entry.sea != sea or (result is some(meters) and entry.meters <= meters)
  }

  claim if result is some(meters) {
    any entry in @entries { entry.sea == sea and entry.meters == meters }
  }

  @entries_in(sea).map(entry => entry.meters).max()
}
