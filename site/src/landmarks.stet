// The long things that a colony is measured against, from shortest to longest.

pub table Landmark | label: Str    | title: Str                 | meters: Int {
  squid            | "Giant squid" | "a giant squid"            | 13
  whale            | "Blue whale"  | "a blue whale"             | 30
  calypso          | "Calypso"     | "Cousteau’s ship Calypso"  | 42
  challenger       | "Challenger"  | "HMS Challenger"           | 69
  falkor           | "Falkor"      | "the research ship Falkor" | 83
}

// The longest landmark that a colony of this length is longer than.
pub fn outgrown(meters: Int) -> Landmark? { Landmark.all.last_where(it => it.meters < meters) }

// The landmark that lies beside a colony in its final picture.
pub fn companion(meters: Int) -> Landmark { outgrown(meters) else :squid }

pub fn next_to_outgrow(meters: Int) -> Landmark? {
  Landmark.all.first_where(it => it.meters >= meters)
}
