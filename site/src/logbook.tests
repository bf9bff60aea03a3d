import ./helpers { order_of }

test "each join lets its own side win, and keeps the entries in their order" {
  entries = [(Sea.gulf, "F", 9), (:gulf, "S", 8), (:gulf, "F", 20), (:monterey, "S", 7)].map(
    ((sea, letters, meters)) => Entry { sea, order: order_of(letters), meters }
  )
  (held, added) = (Logbook { entries: entries[..2] }, Logbook { entries: entries[2..] })
  expect held.adding_or_replacing(added).entries.map(it => it.meters) == [8, 20, 7]
  expect held.adding_if_absent(added).entries.map(it => it.meters) == [9, 8, 7]
}
