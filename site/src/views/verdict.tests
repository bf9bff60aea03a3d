import test_tabs { css }
import ../helpers { dive_to_the_end, open_game }

test "advice about a layer says where a feeder has to be to fish it" {
  (layer, position) = each(
    (Layer.upper, " next to a float."),
    (Layer.middle, " two places from the nearest float."),
    (Layer.deep, " three or more places from every float."),
  )
  sentence = wording(each(Advice.reach(layer), Advice.fish_more(layer)))
  expect sentence.contains("the {layer.name} layer") and sentence.ends_with(position)
}

test "the verdict gives the size of the colony's own gap" with test_tabs {
  tab = open_game("/?sea=gulf&order=SSSSFFO")
  dive_to_the_end(tab)
  expect tab.texts(css(".advice"))
    == ["Food had to cross 3 members with no feeder among them. Try a shorter gap."]
}
