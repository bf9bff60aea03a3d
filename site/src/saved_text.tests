import ./helpers { logbook_text, order_of }
import ./order { Order }

type Damage =
  | other_json(json.Sample)
  | other_text(Text)
  | cut_short(Entry, bytes: u8)
  | repeated_name(Entry)
  | wrapped(Entry)
  | deeply_nested

fn text_of(damage: Damage) -> Text {
  match damage {
    :other_json(sample) => sample.tree().json()
    :other_text(text) => text
    :cut_short(entry, bytes) => {
      whole = json.encode(entry)
      whole.first_bytes(Int(bytes) % whole.size)
    }
    :repeated_name(entry) => json.encode(entry).replace("}", `,"meters":1}`)
    :wrapped(entry) => `{"sea":"arctic","best":` + json.encode(entry) + "}"
    :deeply_nested => "[".repeat(500) + "]".repeat(500)
  }
}

// A drawn entry can have any length.
fn long_enough(entries: [Entry]) -> List<Entry> { entries.filter(it => it.meters >= 4) }

test "a damaged entry costs only itself" (before: List<Entry>, damage: Damage, after: List<Entry>) {
  texts = before.map(it => json.encode(it)) + [text_of(damage)] + after.map(it => json.encode(it))
  expect salvage(logbook_text(texts)).entries == long_enough(before + after)
}

test "a logbook that's cut short keeps each whole entry" (entries: List<Entry>, cut: u16) {
  whole = json.encode(Logbook { entries })
  length = Int(cut) % whole.size
  var kept = entries
  while not kept.is_empty() and json.encode(Logbook { entries: kept }).size - "]}".size > length {
    _ = kept.pop()
  }

  expect salvage(whole.first_bytes(length)).entries == long_enough(kept)
}

test "an entry with a field from a later page is still read beside a damaged one" {
  later = `{"sea":"gulf","order":["feeder"],"meters":9,"notes":{"mood":":}"}}`
  expect salvage(logbook_text(["null", later])).entries
    == [Entry { sea: :gulf, order: order_of("F"), meters: 9 }]
}

test "no slip of one character hides a dive unnoticed, or costs more than one" {
  entries = ["SFO", "F", "SSF"].map(it => Entry { sea: :gulf, order: order_of(it), meters: 21 })
  whole = json.encode(Logbook { entries })
  for at in 0..whole.size {
    for put in ["", "z", "-", "0", " ", ",", ":", "\"", "[", "]", "\{", "}"] {
      for taken in 0..=1 {
        text = whole[..at] + put + whole[at + taken..]
        expect read_sound(text) is none or read_sound(text)?.entries.size == 3
        expect salvage(text).entries.count(it => entries.has(it)) >= 2
      }
    }
  }
}

test "dives that aren't in the logbook's list are damage, and are found" (
  listed: List<Entry>,
  order: Order,
) {
  stray = Entry { sea: :gulf, order, meters: 9 }
  (list, dive) = (json.encode(listed), json.encode(stray))
  for text in [dive, `{"entriez":[` + dive + "]}", `{"logbook":` + logbook_text([dive]) + "}"] {
    expect read_sound(text) is none and salvage(text).entries == [stray]
  }

  var found = long_enough(listed)
  repeated_name = `{"entries":` + list + `,"entries":[` + dive + "]}"
  expect read_sound(repeated_name) is none and salvage(repeated_name).entries == found + [stray]

  if not found.any(it => it.sea == stray.sea and it.order == order) { found.push(stray) }
  beside = `{"entries":` + list + `,"entriez":[` + dive + "]}"
  expect read_sound(beside) is none and salvage(beside).entries == found
}

test "text with no list is an empty logbook only if it's blank or an empty object" {
  for text in ["", " \n", "\{}", " \{ } "] { expect read_sound(text) == Logbook {} }
  for text in [`{"entriez":[]}`, `{"entries":null}`, `{"a":1}`, "null", "[]"] {
    expect read_sound(text) is none
  }
}

test "a logbook that a page saved is sound, even with a later page's field" (drawn: List<Entry>) {
  logbook = Logbook { entries: long_enough(drawn) }
  expect read_sound(json.encode(logbook)) == logbook
  expect read_sound(`{"version":{"n":2},"entries":` + json.encode(logbook.entries) + "}") == logbook
}

test "an entry can be read just when its length is at least the founders' 4 m" (meters: Int) {
  text = logbook_text([`{"sea":"gulf","order":["feeder"],"meters":` + "{meters}}"])
  expect (read_sound(text) is not none) == (meters >= 4)
  expect salvage(text).entries.size == if meters >= 4 { 1 } else { 0 }
}

test "a stray copy of a listed dive isn't listed again" {
  entry = Entry { sea: :gulf, order: order_of("F"), meters: 9 }
  list = json.encode([entry].list())
  expect salvage(`{"entries":` + list + `,"entriez":` + list + "}").entries == [entry]
}
