// The record of finished dives, which is kept in the browser.
import json { Json }
import ./order { Order, founders }
import ./sea { Sea }

pub data Entry { sea: Sea, order: Order, meters: Int }
pub Entry is Json

pub data Logbook { entries: List<Entry> = [] }
pub Logbook is Json

// No colony is shorter than its founders.
fn Entry.is_possible(self) -> Bool { @meters >= founders.size }

// What saved text has under each of its names.
type Fields = Map<Text, json.RawJson>

// Reads a saved logbook that has no damage. A blank one, or `{}`, has no dives to lose.
pub fn read_sound(text: Str) -> Logbook? {
  claim if result is some(logbook) {
    every entry in logbook.entries { entry.meters >= founders.size }
  }

  if text.is_blank() { return Logbook {} }

  // Decoding a Logbook takes a missing list for an empty one, and skips any other name.
  fields = try json.try_decode<Fields>(text)
  if not fields.is_empty() and listed_texts(fields) is none { return none }
  if not readable(stray_texts(fields)).is_empty() { return none }
  logbook = try json.try_decode<Logbook>(text)
  if logbook.entries.all(it => it.is_possible()) { logbook } else { none }
}

// The dives that can be read in a saved logbook, which may be damaged.
pub fn salvage(text: Str) -> Logbook {
  claim every entry in result.entries { entry.meters >= founders.size }

  if json.try_decode<Fields>(text) is some(fields) and listed_texts(fields) is some(listed) {
    strays = Logbook { entries: readable(stray_texts(fields)) }
    return Logbook { entries: readable(listed) }.with_missing(strays)
  }

  // Even the list is broken.
  Logbook { entries: readable(braced_texts(text)) }
}

fn readable(texts: [Text]) -> List<Entry> {
  texts.filter_map(it => json.try_decode<Entry>(it)).filter(it => it.is_possible())
}

fn listed_texts(fields: Fields) -> List<Text>? {
  list = try fields.get("entries")
  (try json.try_decode<List<json.RawJson>>(list.text())).map(it => it.json())
}

// What may be entries outside the list.
fn stray_texts(fields: Fields) -> List<Text> {
  var texts = List<Text>()
  for name, value in fields {
    if name != "entries" { texts.append(braced_texts(value.text())) }
  }

  texts
}

// The page writes no braces inside an entry, so those mark each one out.
fn braced_texts(text: Str) -> List<Text> {
  var texts = List<Text>()
  for piece in text.split('{') {
    if piece.cut('}') is (inside, some(_)) { texts.push("\{{inside}}") }
  }

  texts
}

// Adds the dives of `other`, apart from those whose order is already logged in their sea.
pub fn Logbook.with_missing(self, other: Logbook) -> Logbook {
  claim every entry in @entries { result.entries.has(entry) }
  claim every entry in other.entries {
    result.entries.has(entry) or @entries.any(it => it.sea == entry.sea and it.order == entry.order)
  }

  // No dive is made up, or listed again.
  claim every entry in result.entries { @entries.has(entry) or other.entries.has(entry) }
  claim every entry in @entries {
    result.entries.count(it => it.sea == entry.sea and it.order == entry.order)
      == @entries.count(it => it.sea == entry.sea and it.order == entry.order)
  }

  logged = Set.of(@entries.map(it => (it.sea, it.order)))
  missing = other.entries.filter(it => not logged.has((it.sea, copy it.order)))
  Logbook { entries: @entries + missing }
}

// Adds the dives of `newer`, each in place of any entry for its order in its sea.
pub fn Logbook.with_newer(self, newer: Logbook) -> Logbook {
  claim every entry in newer.entries { result.entries.has(entry) }
  claim every entry in @entries { result.entries.has(entry) or newer.has_order_of(entry) }

  // No dive is made up, left beside the one that replaces it, or listed again.
  claim every entry in result.entries {
    newer.entries.has(entry) or (@entries.has(entry) and not newer.has_order_of(entry))
  }

  claim every entry in result.entries {
    source = if newer.has_order_of(entry) { newer } else { self }
    result.entries.count(it => it == entry) <= source.entries.count(it => it == entry)
  }

  Logbook { entries: @entries.filter(it => not newer.has_order_of(it)) + newer.entries }
}

fn Logbook.has_order_of(self, entry: Entry) -> Bool {
  @entries.any(it => it.sea == entry.sea and it.order == entry.order)
}

// An order has one entry for each sea, since it always has the same fate there.
pub fn Logbook.record(edit self, entry: Entry) {
  claim @entries.count(it => it.sea == entry.sea and it.order == entry.order) == 1
  claim @entries.has(entry)

  // No other dive is forgotten or made up.
  claim every other in old @entries {
    (other.sea == entry.sea and other.order == entry.order) or @entries.has(other)
  }

  claim every other in @entries { other == entry or (old @entries).has(other) }

  // Nor is one listed again.
  claim every other in old @entries {
    @entries.count(it => it == other) <= (old @entries).count(it => it == other)
  }

  @entries.retain(other => other.sea != entry.sea or other.order != entry.order)
  @entries.push(entry)
}

pub fn Logbook.entries_in(self, sea: Sea) -> List<Entry> {
  @entries.filter(entry => entry.sea == sea)
}

pub fn Logbook.longest_in(self, sea: Sea) -> Int? {
  claim every entry in @entries {
    entry.sea != sea or (result is some(meters) and entry.meters <= meters)
  }

  claim if result is some(meters) {
    any entry in @entries { entry.sea == sea and entry.meters == meters }
  }

  @entries_in(sea).map(entry => entry.meters).max()
}
