// The record of finished dives, which is kept in the browser.
import json { Json }
import ./order { Order }
import ./sea { Sea }

pub data Entry { sea: Sea, order: Order, meters: Int }
pub Entry is Json

pub data Logbook { entries: List<Entry> = [] }
pub Logbook is Json

// An order has one entry for each sea, since it always has the same fate there.
pub fn Logbook.record(edit self, entry: Entry) {
  @entries.retain(other => other.sea != entry.sea or other.order != entry.order)
  @entries.push(entry)
}

pub fn Logbook.entries_in(self, sea: Sea) -> List<Entry> {
  @entries.filter(entry => entry.sea == sea)
}

pub fn Logbook.longest_in(self, sea: Sea) -> Int? {
  @entries_in(sea).map(entry => entry.meters).max()
}
