// Compares the first tenth of the benchmark's day with the plain version, at full size.
// slow/whole_day.stet runs all of it.

import markregion { Heap }
import ../bench/day { Day }
import ../bench/plain_day

fn main() {
  (vehicles, allocations) = (1_500_000, 20_000_000)
  heap_bytes = 2 * day.live_bytes(vehicles)
  var city = Day.new(Heap.new(heap_bytes), vehicles)
  city.run(allocations)
  if city.checksum != plain_day.run(vehicles, allocations) { panic("the two days differ") }

  stats = city.heap.stats
  if stats.live_objects <= 2_500_000 { panic("millions of objects should be alive") }
  if heap_bytes * 10 > stats.live_bytes * 21 { panic("the heap is over twice the live data") }
  if stats.collections > 4 { panic("the heap thrashes") }
}
