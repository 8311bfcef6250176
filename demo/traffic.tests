import ./plain_traffic

test "traffic in the heap goes exactly as it does in ordinary values" (seed: u8) {
  var city = City.new(Heap.new(160 << 10), 500, seed)
  for _ in 0..100 { city.tick() }
  expect city.totals == plain_traffic.run(500, 100, seed)
  expect city.heap.stats.collections >= 5
}
