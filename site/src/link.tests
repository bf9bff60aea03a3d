// The sea and the order in the page's address, and in a copied link.
import json
import test_tabs { css, wait }
import ./helpers {
  dive_to_the_end, finish, headline, open_game, order_of, shown_order, write_order,
}
import ./logbook { Entry, Logbook }

with test_tabs

test "a copied link gives a friend the reported dive, whatever has been written since" {
  tab = open_game()
  tab.click("Gulf Stream")
  finish(tab, "OFFF")
  tab.click("Add swimmer")
  tab.click("Ningaloo Deep")
  tab.click("Copy a link to this dive")
  expect tab.is_visible("Link copied.")
  expect (tab.copied() else "").ends_with("/?sea=gulf&order=OFFF")
  friend = open_game("/?sea=gulf&order=OFFF")
  dive_to_the_end(friend)
  expect headline(friend) == "86 m"
}

test "a mangled link opens the usual first screen" {
  tab = open_game(each("/?sea=moon&order=SFX", "/?order=", "/?order=SSSSSSSSSSS"))
  expect headline(tab) == "Monterey Canyon" and shown_order(tab) == "Swimmer Feeder Float"
}

test "a link with an unknown sea keeps its order, and its address is mended" {
  tab = open_game("/?sea=moon&order=FO")
  expect headline(tab) == "Monterey Canyon" and shown_order(tab) == "Feeder Float"
  expect tab.address() == "/?sea=monterey&order=FO"
}

test "an order that hasn't been released is still there after a reload, in its sea" {
  tab = open_game()
  tab.click("Gulf Stream")
  write_order(tab, "OFFS")
  tab.reload()
  expect shown_order(tab) == "Float Feeder Feeder Swimmer" and headline(tab) == "Gulf Stream"
}

test "a cleared order reloads as SFO, in its sea" {
  tab = open_game("/?sea=gulf&order=OFFF")
  tab.click("Clear")
  tab.reload()
  expect headline(tab) == "Gulf Stream" and shown_order(tab) == "Swimmer Feeder Float"
}

type Edit = choose_sea | add | remove_first | move_first | use_logged

test "a reload loses none of the player's edits" {
  set_time_limit(120s)
  tab = open_game("/?sea=gulf&order=OFFSO")
  entry = Entry { sea: :ningaloo, order: order_of("SSFFO"), meters: 20 }
  tab.store(:local, "logbook", json.encode(Logbook { entries: [entry] }))
  for step in Edit.all {
    before = (headline(tab), shown_order(tab))
    match step {
      :choose_sea => tab.click("Ningaloo Deep")
      :add => tab.click("Add swimmer")
      :remove_first => tab.click(css(".sortable-row:first-child .remove"))
      :move_first => {
        tab.focus(css(".sortable-row:first-child .sortable-handle"))
        for name in ["space", "right", "right", "space"] { tab.press(name) }
      }
      :use_logged => for label in ["Logbook", "Use SSFFO"] { tab.click(label) }
    }

    wait(1s)
    written = (headline(tab), shown_order(tab))
    tab.reload()
    expect written != before and (headline(tab), shown_order(tab)) == written
  }
}

test "keeping the order in the address moves neither the focus nor the page" {
  tab = open_game()
  tab.resize(360, 500)
  tab.focus("Add float")
  before = tab.bounding_box("Add float")
  tab.press("enter")
  wait(1s)
  expect tab.address() == "/?sea=monterey&order=SFOO"
  expect tab.is_focused("Add float") and tab.bounding_box("Add float") == before
}
