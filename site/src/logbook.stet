// The record of finished dives, which is kept in the browser.
import json { Json }
import ./order { Kind, Order, founders }
import ./sea { Sea }

pub data Entry { sea: Sea, order: Order, meters: Int }
pub Entry is Json

pub data Logbook { entries: List<Entry> = [] }
pub Logbook is Json

// Which dive an entry is about. The same order always has the same fate in the same sea.
fn Entry.dive(self) -> (Sea, [Kind]) { (@sea, @order) }

// The claims say that in their own words, so that a slip in `Entry.dive` can't change them too.
spec fn are_same_dive(one: Entry, other: Entry) -> Bool {
  one.sea == other.sea and one.order == other.order
}

spec fn Logbook.lists(self, entry: Entry) -> Bool { @entries.any(it => are_same_dive(it, entry)) }

spec fn Logbook.times_listed(self, entry: Entry) -> Int {
  @entries.count(it => are_same_dive(it, entry))
}

// No colony is shorter than its founders.
fn Entry.is_possible(self) -> Bool { @meters >= founders.size }

// What saved text has under each of its names.
type Fields = Map<Text, json.RawJson>

// Reads a saved logbook that has no damage. A blank one, or `{}`, has no dives to lose.
pub fn read_sound(text: Str) -> Logbook? {
  claim if result is some(logbook) {
    every entry in logbook.entries { entry.meters >= founders.size }
  }

  if text.is_blank() { return Logbook {} }

  // Decoding a Logbook takes a missing list for an empty one, and skips any other name.
  fields = try json.try_decode<Fields>(text)
  if not fields.is_empty() and listed_texts(fields) is none { return none }
  if not readable(stray_texts(fields)).is_empty() { return none }
  logbook = try json.try_decode<Logbook>(text)
  if logbook.entries.all(it => it.is_possible()) { logbook } else { none }
}

// The dives that can be read in a saved logbook, which may be damaged.
pub fn salvage(text: Str) -> Logbook {
  claim every entry in result.entries { entry.meters >= founders.size }

  if json.try_decode<Fields>(text) is some(fields) and listed_texts(fields) is some(listed) {
    strays = Logbook { entries: readable(stray_texts(fields)) }
    return Logbook { entries: readable(listed) }.adding_if_absent(strays)
  }

  // Even the list is broken.
  Logbook { entries: readable(braced_texts(text)) }
}

fn readable(texts: [Text]) -> List<Entry> {
  texts.filter_map(it => json.try_decode<Entry>(it)).filter(it => it.is_possible())
}

fn listed_texts(fields: Fields) -> List<Text>? {
  list = try fields.get("entries")
  (try json.try_decode<List<json.RawJson>>(list.text())).map(it => it.json())
}

// What may be entries outside the list.
fn stray_texts(fields: Fields) -> List<Text> {
  var texts = List<Text>()
  for name, value in fields {
    if name != "entries" { texts.append(braced_texts(value.text())) }
  }

  texts
}

// The page writes no braces inside an entry, so those mark each one out.
fn braced_texts(text: Str) -> List<Text> {
  var texts = List<Text>()
  for piece in text.split('{') {
    if piece.cut('}') is (inside, some(_)) { texts.push("\{{inside}}") }
  }

  texts
}

// Joins two logbooks. Where both have a dive, `added` wins, and its entries go last.
pub fn Logbook.adding_or_replacing(self, added: Logbook) -> Logbook {
  claim every entry in added.entries { result.entries.has(entry) }
  claim every entry in @entries { result.entries.has(entry) or added.lists(entry) }

  // No dive is made up, left beside the one that replaces it, or listed again.
  claim every entry in result.entries {
    added.entries.has(entry) or (@entries.has(entry) and not added.lists(entry))
  }

  claim every entry in result.entries {
    source = if added.lists(entry) { added } else { self }
    result.entries.count(it => it == entry) <= source.entries.count(it => it == entry)
  }

  // So logging one dive leaves just one entry for it.
  claim every entry in added.entries { result.times_listed(entry) == added.times_listed(entry) }

  // `added` has only a few dives, so searching it is quicker than a set.
  kept = @entries.filter(entry => not added.entries.any(it => it.dive() == entry.dive()))
  Logbook { entries: kept + added.entries }
}

// Joins two logbooks. Where both have a dive, this one wins, and its entries stay first.
pub fn Logbook.adding_if_absent(self, added: Logbook) -> Logbook {
  claim every entry in @entries { result.entries.has(entry) }
  claim every entry in added.entries { result.entries.has(entry) or @lists(entry) }

  // No dive is made up, or listed again.
  claim every entry in result.entries { @entries.has(entry) or added.entries.has(entry) }
  claim every entry in @entries { result.times_listed(entry) == @times_listed(entry) }

  listed = Set.of(@entries.map(it => it.dive()))
  Logbook { entries: @entries + added.entries.filter(it => not listed.has(it.dive())) }
}

pub fn Logbook.entries_in(self, sea: Sea) -> List<Entry> {
  @entries.filter(entry => entry.sea == sea)
}

pub fn Logbook.longest_in(self, sea: Sea) -> Int? {
  claim every entry in @entries {
    entry.sea != sea or (result is some(meters) and entry.meters <= meters)
  }

  claim if result is some(meters) {
    any entry in @entries { entry.sea == sea and entry.meters == meters }
  }

  @entries_in(sea).map(entry => entry.meters).max()
}
