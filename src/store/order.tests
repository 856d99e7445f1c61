fn order_of(songs: [Song]) -> Order {
  require every song in songs { songs.count(other => other == song) == 1 }

  Order { waiting: copy songs }
}

test "scheduling leaves the order as it was" {
  var order = order_of(["a", "b", "c"])
  order.schedule(2)
  expect order.scheduled == ["a", "b"]
  expect order.songs() == ["a", "b", "c"]
}

test "only a scheduled song can be confirmed, and only once" {
  var order = order_of(["a", "b", "c"])
  order.schedule(2)
  expect not order.confirm("c")
  expect order.confirm("a")
  expect not order.confirm("a")
  expect order.songs() == ["b", "c", "a"]
}

test "songs that the deck skipped return to the front, in their order" {
  var order = order_of(["a", "b", "c", "d"])
  order.schedule(3)
  expect order.confirm("b")
  order.return_unaired()
  expect order.scheduled.is_empty()
  expect order.songs() == ["a", "c", "d", "b"]
}

test "a new song joins at the back, and removing one leaves the rest in order" {
  var order = order_of(["a", "b", "c"])
  order.add("d")
  order.remove("b")
  expect order.songs() == ["a", "c", "d"]
}
