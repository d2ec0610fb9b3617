test "splits add up until the network heals" {
  var network = Network(Conditions {}, 1)
  network.split(["a", "b"])
  expect network.transmit("a", "b") == [2ms] and network.transmit("c", "d") == [2ms]
  expect network.transmit("a", "c").is_empty() and network.transmit("c", "a").is_empty()

  network.split(["a"])
  expect not network.connects("a", "b") and not network.connects("b", "c")

  network.heal()
  expect network.connects("a", "b") and network.connects("b", "c")
}

test "a node can always reach itself" {
  var network = Network(Conditions { loss: 100 }, 1)
  expect network.transmit("a", "b").is_empty()
  expect network.transmit("a", "a") == [0s]
}

test "each copy of a message takes a latency from the range" {
  var network = Network(Conditions { min_latency: 3ms, max_latency: 5ms, duplicates: 100 }, 1)
  var delays = List<Duration>()
  for _ in 0..50 { delays.append(network.transmit("a", "b")) }
  expect delays.size == 100
  expect Set.of(delays) == Set.of([3ms, 4ms, 5ms])
}
