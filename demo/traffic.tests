import ./plain_traffic

// The heap is about twice the size of the live data.
test "traffic in the heap goes exactly as it does in ordinary values" (seed: u8) {
  var city = City.new(Heap.new(112 << 10), 500, seed)
  for _ in 0..100 { city.tick() }
  expect city.totals == plain_traffic.run(500, 100, seed)
  expect city.heap.stats.collections >= 5 and city.heap.stats.evacuated > 0
}
