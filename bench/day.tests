import ./plain_day

test "a day in the heap goes exactly as it does in ordinary values" {
  var city = Day.new(Heap.new(2 * live_bytes(5000)), 5000)
  city.run(200_000)
  expect city.checksum == plain_day.run(5000, 200_000)
  expect city.heap.stats.collections >= 2
}
