// The record of finished dives. saving.stet keeps it in the browser, and saved_text.stet reads it
// back.
import json { Json }
import ./order { Kind, Order }
import ./sea { Sea }

pub data Entry { sea: Sea, order: Order, meters: Int }
pub Entry is Json

pub data Logbook { entries: List<Entry> = [] }
pub Logbook is Json

// Which dive an entry is about. The same order always has the same fate in the same sea.
fn Entry.dive(self) -> (Sea, [Kind]) { (@sea, @order) }

// The claims say that in their own words, so that a slip in `Entry.dive` can't change them too.
spec fn are_same_dive(one: Entry, other: Entry) -> Bool {
  one.sea == other.sea and one.order == other.order
}

spec fn Logbook.lists(self, entry: Entry) -> Bool { @entries.any(it => are_same_dive(it, entry)) }

spec fn Logbook.times_listed(self, entry: Entry) -> Int {
  @entries.count(it => are_same_dive(it, entry))
}

// Joins two logbooks. Where both have a dive, `added` wins, and its entries go last.
pub fn Logbook.adding_or_replacing(self, added: Logbook) -> Logbook {
  claim every entry in added.entries { result.entries.has(entry) }
  claim every entry in @entries { result.entries.has(entry) or added.lists(entry) }

  // No dive is made up, left beside the one that replaces it, or listed again.
  claim every entry in result.entries {
    added.entries.has(entry) or (@entries.has(entry) and not added.lists(entry))
  }

  claim every entry in result.entries {
    source = if added.lists(entry) { added } else { self }
    result.entries.count(it => it == entry) <= source.entries.count(it => it == entry)
  }

  // So logging one dive leaves just one entry for it.
  claim every entry in added.entries { result.times_listed(entry) == added.times_listed(entry) }

  // `added` has only a few dives, so a list is quicker to search than a set.
  replaced = added.entries.map(it => it.dive())
  Logbook { entries: @entries.filter(it => not replaced.has(it.dive())) + added.entries }
}

// Joins two logbooks. Where both have a dive, this one wins, and its entries stay first.
pub fn Logbook.adding_if_absent(self, added: Logbook) -> Logbook {
  claim every entry in @entries { result.entries.has(entry) }
  claim every entry in added.entries { result.entries.has(entry) or @lists(entry) }

  // No dive is made up, or listed again.
  claim every entry in result.entries { @entries.has(entry) or added.entries.has(entry) }
  claim every entry in @entries { result.times_listed(entry) == @times_listed(entry) }

  listed = Set.of(@entries.map(it => it.dive()))
  Logbook { entries: @entries + added.entries.filter(it => not listed.has(it.dive())) }
}

pub fn Logbook.entries_in(self, sea: Sea) -> List<Entry> {
  @entries.filter(entry => entry.sea == sea)
}

pub fn Logbook.longest_in(self, sea: Sea) -> Int? {
  claim every entry in @entries {
    entry.sea != sea or (result is some(meters) and entry.meters <= meters)
  }

  claim if result is some(meters) {
    any entry in @entries { entry.sea == sea and entry.meters == meters }
  }

  @entries_in(sea).map(entry => entry.meters).max()
}
