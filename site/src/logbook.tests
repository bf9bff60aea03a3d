import ./helpers { logbook_text, order_of }

type Damage =
  | other_json(json.Sample)
  | other_text(Text)
  | cut_short(Entry, bytes: u8)
  | repeated_name(Entry)
  | wrapped(Entry)
  | deeply_nested

fn text_of(damage: Damage) -> Text {
  match damage {
    :other_json(sample) => sample.tree().json()
    :other_text(text) => text
    :cut_short(entry, bytes) => {
      whole = json.encode(entry)
      whole.first_bytes(Int(bytes) % whole.size)
    }
    :repeated_name(entry) => json.encode(entry).replace("}", `,"meters":1}`)
    :wrapped(entry) => `{"sea":"arctic","best":` + json.encode(entry) + "}"
    :deeply_nested => "[".repeat(500) + "]".repeat(500)
  }
}

test "a damaged entry costs only itself" (before: List<Entry>, damage: Damage, after: List<Entry>) {
  texts = before.map(it => json.encode(it)) + [text_of(damage)] + after.map(it => json.encode(it))
  expect salvage(logbook_text(texts)).entries == before + after
}

test "a logbook that's cut short keeps each whole entry" (entries: List<Entry>, cut: u16) {
  whole = json.encode(Logbook { entries })
  length = Int(cut) % whole.size
  var kept = entries
  while not kept.is_empty() and json.encode(Logbook { entries: kept }).size - "]}".size > length {
    _ = kept.pop()
  }

  expect salvage(whole.first_bytes(length)).entries == kept
}

test "an entry with a field from a later page is still read beside a damaged one" {
  later = `{"sea":"gulf","order":["feeder"],"meters":9,"notes":{"mood":":}"}}`
  expect salvage(logbook_text(["null", later])).entries
    == [Entry { sea: :gulf, order: order_of("F"), meters: 9 }]
}
