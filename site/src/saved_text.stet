// Reads the logbook's saved text, which may have been cut short, or edited by hand.
import json { RawJson }
import ./logbook { Entry, Logbook }
import ./order { founders }

// What saved text holds, before the entries in its list are read.
type Contents =
  | nothing
  // The strays are dives that lie outside the list.
  | list(listed: List<RawJson>, strays: List<Entry>)
  // The text isn't a JSON object, or has no list named "entries".
  | no_list

fn contents_of(text: Str) -> Contents {
  claim if result is :list(_, strays) { strays.all(is_possible) }

  if text.is_blank() { return :nothing }
  fields = json.try_decode<Map<Text, RawJson>>(text) else return :no_list
  if fields.is_empty() { return :nothing }

  // Decoding a Logbook would take a missing list for an empty one, and skip any other name.
  list = fields.get("entries") else return :no_list
  listed = json.try_decode<List<RawJson>>(list.text()) else return :no_list
  var strays = List<Entry>()
  for name, value in fields {
    if name != "entries" { strays.append(entries_anywhere_in(value.text())) }
  }

  :list(listed, strays)
}

// The saved logbook, or none if its text is damaged. This alone decides what counts as damage: no
// list, a stray dive, or an entry that can't be read or is impossible.
pub fn read_sound(text: Str) -> Logbook? {
  claim if result is some(logbook) {
    every entry in logbook.entries { entry.meters >= founders.size }
  }

  match contents_of(text) {
    :nothing => Logbook {}
    :no_list => none
    :list(_, strays) => {
      if not strays.is_empty() { return none }
      logbook = try json.try_decode<Logbook>(text)
      if logbook.entries.all(is_possible) { logbook } else { none }
    }
  }
}

// The dives that can be read in saved text, whether or not it's damaged.
pub fn salvage(text: Str) -> Logbook {
  claim every entry in result.entries { entry.meters >= founders.size }

  match contents_of(text) {
    :nothing => Logbook {}
    :no_list => Logbook { entries: entries_anywhere_in(text) }
    :list(listed, strays) => {
      readable = Logbook { entries: listed.filter_map(it => read_entry(it.text())) }
      readable.adding_if_absent(Logbook { entries: strays })
    }
  }
}

// No colony is shorter than its founders.
fn is_possible(entry: Entry) -> Bool { entry.meters >= founders.size }

fn read_entry(text: Str) -> Entry? {
  entry = try json.try_decode<Entry>(text)
  if is_possible(entry) { entry } else { none }
}

// The page writes no braces inside an entry, so those mark each one out.
fn entries_anywhere_in(text: Str) -> List<Entry> {
  var entries = List<Entry>()
  for piece in text.split('{') {
    if piece.cut('}') is (inside, some(_)) and read_entry("\{{inside}}") is some(entry) {
      entries.push(entry)
    }
  }

  entries
}
