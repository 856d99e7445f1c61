fn order_of(songs: [Song]) -> Order {
  require every song in songs { songs.count(other => other == song) == 1 }

  Order { songs: copy songs }
}

test "a song that's sent back leaves the rest in order" {
  var order = order_of(["a", "b", "c"])
  order.send_back("b")
  expect order.songs == ["a", "c", "b"]
}

test "a new song joins at the back, and removing one leaves the rest in order" {
  var order = order_of(["a", "b", "c"])
  order.add("d")
  order.remove("b")
  expect order.songs == ["a", "c", "d"]
}
