import test_tabs { css }
import ../helpers { dive_to_the_end, headline, open_game, slider_label }

test "advice about a layer says where a feeder has to be to fish it" {
  (layer, position) = each(
    (Layer.upper, " next to a float."),
    (Layer.middle, " two places from the nearest float."),
    (Layer.deep, " three or more places from every float."),
  )
  sentence = wording(each(Advice.reach(layer), Advice.fish_more(layer)))
  expect sentence.contains("the {layer.name} layer") and sentence.ends_with(position)
}

test "the verdict gives the size of the colony's own gap" with test_tabs {
  tab = open_game("/?sea=gulf&order=SSSSFFO")
  dive_to_the_end(tab)
  expect tab.texts(css(".advice"))
    == ["Food had to cross 3 members with no feeder among them. Try a shorter gap."]
}

test "an order with no feeder is told where it broke, and to add one" with test_tabs {
  tab = open_game("/?order=SO")
  dive_to_the_end(tab)
  expect slider_label(tab) == "Beat 880 of 880"
  expect tab.texts(css(".verdict :is(h2, p)")) == [
    "13 m, no longer than a giant squid",
    "It broke 8 m from the head, and lost 5 members.",
    "Nothing in your order catches food. Add a feeder.",
  ]
}

test "a colony that wastes little is told whether it was slow or fast" with test_tabs {
  (address, length, advice) = each(
    (
      "/?order=SSOFFF",
      "79 m",
      "Prey came too slowly. Swimmers in a row, or fewer tentacles, would bring more.",
    ),
    (
      "/?sea=gulf&order=OFFF",
      "86 m",
      "That’s a fast colony that wastes little. Try adding or moving just one member.",
    ),
  )
  tab = open_game(address)
  dive_to_the_end(tab)
  expect headline(tab) == length and tab.texts(css(".advice")) == [advice]
}
