// Reads the logbook's saved text, which may have been cut short, or edited by hand.
import json { RawJson }
import ./logbook { Entry, Logbook }
import ./order { founders }

type Finding =
  | sound(Logbook)
  // The list is whole, but it can't all be read, or there are dives outside it.
  | flawed(listed: List<RawJson>, strays: List<Entry>)
  // The text isn't a JSON object, or has no list named "entries".
  | no_list

// This alone decides what counts as damage.
fn examine(text: Str) -> Finding {
  claim match result {
    :sound(logbook) => logbook.entries.all(is_possible)
    :flawed(_, strays) => strays.all(is_possible)
    :no_list => true
  }

  // Blank text and `{}` have no dives to lose.
  if text.is_blank() { return :sound(Logbook {}) }
  fields = json.try_decode<Map<Text, RawJson>>(text) else return :no_list
  if fields.is_empty() { return :sound(Logbook {}) }

  // Decoding a Logbook would take a missing list for an empty one, and skip any other name.
  list = fields.get("entries") else return :no_list
  listed = json.try_decode<List<RawJson>>(list.text()) else return :no_list
  var strays = List<Entry>()
  for name, value in fields {
    if name != "entries" { strays.append(entries_anywhere_in(value.text())) }
  }

  if strays.is_empty()
      and json.try_decode<Logbook>(text) is some(logbook)
      and logbook.entries.all(is_possible) {
    return :sound(logbook)
  }

  :flawed(listed, strays)
}

// The saved logbook, or none if its text is damaged.
pub fn read_sound(text: Str) -> Logbook? {
  claim if result is some(logbook) {
    every entry in logbook.entries { entry.meters >= founders.size }
  }

  if examine(text) is :sound(logbook) { logbook } else { none }
}

// The dives that can be read in saved text, whether or not it's damaged.
pub fn salvage(text: Str) -> Logbook {
  claim every entry in result.entries { entry.meters >= founders.size }

  match examine(text) {
    :sound(logbook) => logbook
    :flawed(listed, strays) => {
      readable = Logbook { entries: listed.filter_map(it => read_entry(it.text())) }
      readable.adding_if_absent(Logbook { entries: strays })
    }
    :no_list => Logbook { entries: entries_anywhere_in(text) }
  }
}

// No colony is shorter than its founders.
fn is_possible(entry: Entry) -> Bool { entry.meters >= founders.size }

fn read_entry(text: Str) -> Entry? {
  entry = try json.try_decode<Entry>(text)
  if is_possible(entry) { entry } else { none }
}

// The page writes no braces inside an entry, so those mark each one out.
fn entries_anywhere_in(text: Str) -> List<Entry> {
  var entries = List<Entry>()
  for piece in text.split('{') {
    if piece.cut('}') is (inside, some(_)) and read_entry("\{{inside}}") is some(entry) {
      entries.push(entry)
    }
  }

  entries
}
