import ../helpers { finished_dive }

test "a title's figure has commas" {
  expect headings(finished_dive(:ningaloo, "SSFFSS").colony.members).map(it => it.title()) == [
    "Where food was caught (up to 1,188 units)",
    "Which way it was passed (up to 833 units)",
    "Where it ended up (up to 395 units)",
  ]
}

// views/stage.tests finds these same colors in the bars and the arrowheads.
test "the key says what each color stands for" {
  keys = headings([]).map(heading => heading.keys)
  expect keys[0] == [("Caught", food_gold)]
  expect keys[1] == [("To head", mist), ("To tail", food_gold)]
  expect keys[2] == [
    ("Swimmers ate", color_of(:swimmer)),
    ("Feeders ate", color_of(:feeder)),
    ("Floats ate", color_of(:float)),
    ("Buds", bud_green),
    ("Stored", food_gold),
    ("Lost", hunger_red),
  ]
}
