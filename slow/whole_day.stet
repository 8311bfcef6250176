// Compares the benchmark's whole day with the plain version. It takes over a minute.

import markregion { Heap }
import ../bench/day { Day }
import ../bench/plain_day

fn main() {
  (vehicles, allocations) = (1_500_000, 200_000_000)
  var city = Day.new(Heap.new(2 * day.live_bytes(vehicles)), vehicles)
  city.run(allocations)
  if city.checksum != plain_day.run(vehicles, allocations) { panic("the two days differ") }
  if city.heap.stats.collections > 30 { panic("the heap thrashes") }
  Console.print("the two days agree: {city.heap.stats}")
}
