test "a landmark has to be passed, and not just matched" {
  expect outgrown(42) == Landmark.whale and next_to_outgrow(42) == Landmark.calypso
  expect outgrown(43) == Landmark.calypso and next_to_outgrow(43) == Landmark.challenger
}

test "there's nothing before the squid, or after Falkor" {
  expect outgrown(13) is none
  expect next_to_outgrow(84) is none
}

test companion {
  4  => :squid
  30 => :squid
  31 => :whale
  97 => :falkor
}
