import test_tabs { css }
import ../helpers { open_game }

test "the field guide says how often each kind eats, and what a bud costs" with test_tabs {
  tab = open_game()
  expect tab.texts(css("article h3")) == [
    "Swimmer eats 1 unit in 2 beats",
    "Feeder eats 1 unit in 5 beats",
    "Float eats 1 unit in 10 beats",
  ]
  cost = "The last member pays 5 units to bud the next, which adds a meter."
  expect tab.has_text(css(".leaf"), cost)
}
