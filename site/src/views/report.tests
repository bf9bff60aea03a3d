import test_tabs { css, wait }
import ../draw/paint { color_of }
import ../helpers {
  dive_to_the_end, finish, finished_dive, headline, is_near, open_game, slider, slider_label,
}
import ../order { Kind }

with test_tabs

test "the report is empty until a release, and again once the colony is called back" {
  tab = open_game()
  invitation = "Release a colony, and every unit of food that it catches is tracked here."
  tab.click("Dive report")
  expect tab.is_visible(invitation)
  tab.click("Field guide")
  tab.click("Release")
  expect tab.is_visible("0 units caught")
  tab.click("Call it back")
  expect tab.is_visible(invitation)
}

test "the report's figures are the members' own, and add up to the catch" {
  tab = open_game()
  dive_to_the_end(tab)
  dive = finished_dive(:monterey, "SFO")
  members = dive.colony.members
  eaten = Kind.all.map(kind => members.filter(it => it.kind == kind).sum(it => it.eaten))
  (stored, lost) = (members[..28].sum(it => it.store), members[28..].sum(it => it.store))
  expect tab.texts(css(".fates li")) == [
    "Eaten by swimmers {eaten[0].with_commas()}",
    "Eaten by feeders {eaten[1].with_commas()}",
    "Eaten by floats {eaten[2]}",
    "Spent on buds 140",
    "Still stored {stored}",
    "Lost in the break {lost}",
  ]
  expect tab.is_visible("{(eaten.sum() + 140 + stored + lost).with_commas()} units caught")
  expect tab.texts(css(".hauls li")) == Layer.all.map(
    layer => "{layer.label} {dive.haul(layer).caught} caught, {dive.haul(layer).missed} got away"
  )
}

test "each ribbon ends at its own row, and is as thick as its share" {
  tab = open_game()
  dive_to_the_end(tab)
  wait(1s)
  ledger = Ledger(finished_dive(:monterey, "SFO").colony)
  x = tab.bounding_box(css("#ribbons")).width - 3.0
  for row, units in [ledger.swimmers, ledger.feeders, ledger.floats] {
    edge = 28.0 * F64(row) + 14.0 - 13.0 * F64(units) / F64(ledger.swimmers)
    expect is_near(tab.color_at(css("#ribbons"), x, edge + 1.0), color_of(Kind.all[row]))
    expect tab.color_at(css("#ribbons"), x, edge - 1.0).a == 0
  }
}

test "the verdict comes at the break, and stays while the next order is written" {
  tab = open_game()
  tab.click("Release")
  expect tab.count(css(".verdict")) == 0
  tab.click("Field guide")
  tab.click("Skip to the break")
  tab.click("Add feeder")
  tab.click("Gulf Stream")
  expect tab.is_visible("32 m, longer than a blue whale")
  expect tab.is_visible("It broke 28 m from the head, and lost 4 members.")
  expect tab.name_of(css(".verdict .letters")) == "swimmer, feeder, float"
  expect tab.has_text(css(".verdict"), "Monterey Canyon")
  expect tab.texts(css(".advice")) == [
    "Nothing in your order fishes the middle layer. Put a feeder two places from the nearest float.",
  ]
}

test "a lanternfish that's caught behind the break is reported as lost" {
  tab = open_game()
  tab.click("Ningaloo Deep")
  finish(tab, "OFFF")
  expect tab.is_visible("10 m, no longer than a giant squid")
  expect tab.is_visible("Hunger reached the head, and all 10 members were lost.")
  expect tab.texts(css(".fates li"))[3..]
    == ["Spent on buds 30", "Still stored 0", "Lost in the break 44"]
}

test "a layer's bar is empty if all its prey got away, and mostly full if most was caught" {
  tab = open_game("/?order=SF")
  dive_to_the_end(tab)
  bars = Layer.all.map(
    layer => tab.attribute(css(".hauls li:nth-child({Int(layer) + 1}) .track div"), "style")
  )
  deep = finished_dive(:monterey, "SF").haul(:deep)
  expect bars[0] == "width: 0%;"
  expect bars[2] == "width: {deep.caught * 100 / (deep.caught + deep.missed)}%;"
}

test "a finished dive lists its moments, which go to their beats while it's on the stage" {
  tab = open_game()
  dive_to_the_end(tab)
  moments: List<Text> = [
    "Outgrew a giant squid beat 63",
    "Outgrew a blue whale beat 390",
    "Last bud beat 395",
    "First starving beat 644",
    "The break beat 695",
  ]
  expect tab.texts(css(".moments button")) == moments
  tab.click("Replay")
  tab.click(moments[0])
  wait(1s)
  expect slider_label(tab) == "Beat 63 of 695" and headline(tab) == "14 m"
  expect tab.texts(css(".moments [aria-current=true]")) == moments[..1]
  tab.press_in(slider(), "left")
  expect headline(tab) == "13 m" and tab.texts(css(".moments button")) == moments
  tab.click("Add feeder")
  expect tab.count(slider()) == 0 and tab.is_visible("5,856 units caught")
  expect moments.all(moment => tab.is_disabled(moment))
}
