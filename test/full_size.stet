// Runs the heap at the size that it's meant for: tens of millions of allocations, with a few
// million objects alive, in a heap of about twice their size.

import markregion { Heap }
import random
import ../demo/plain_traffic
import ../demo/traffic { City }
import ../fixtures/common { check }

fn check_size(heap: Heap, heap_bytes: Int) {
  check(heap.stats.live_objects > 2_500_000, "millions of objects are alive")
  check(heap_bytes * 10 <= heap.stats.live_bytes * 21, "the heap is about twice the live data")
}

fn run_traffic() {
  (vehicles, ticks, heap_bytes) = (1_250_000, 50, 224 << 20)
  start = Clock.monotonic()
  var city = City.new(Heap.new(heap_bytes), vehicles, 1)
  for _ in 0..ticks { city.tick() }
  Console.print("traffic: {Clock.monotonic() - start}, {city.heap.stats}")

  totals = city.totals
  check(totals == plain_traffic.run(vehicles, ticks, 1), "it agrees with the plain version")
  check(totals.vehicles + totals.routes + totals.lane_changes > 30_000_000, "it allocates enough")
  check_size(city.heap, heap_bytes)
  check(city.heap.stats.collections <= 30, "the heap doesn't thrash")
}

// Objects that die in a random order leave survivors scattered all over the heap.
fn run_random_deaths() {
  (live, heap_bytes) = (3_000_000, 138 << 20)
  start = Clock.monotonic()
  var heap = Heap.new(heap_bytes), rng = random.new(1), expected = List.filled(live, 0)
  table = heap.add_root(heap.allocate_blank(0, live, 0))
  for number in 0..50_000_000 {
    object = heap.allocate(0, [], [u32(number); 7][..1 + number % 7])
    if number >= live and number % 4 != 0 { continue }

    place = if number < live { number } else { rng.below(live) }
    heap.set_ref(heap.root(table), place, object)
    expected[place] = number
  }

  Console.print("random deaths: {Clock.monotonic() - start}, {heap.stats}")
  for place, number in expected {
    object = heap.ref(heap.root(table), place) else panic("an object was lost")
    check(heap.data(object) == [u32(number); 7][..1 + number % 7], "an object keeps its data")
  }

  check_size(heap, heap_bytes)
  check(heap.stats.collections <= 70, "the heap doesn't thrash")
}

// Tracing mustn't need a deep stack.
fn run_long_chain() {
  var heap = Heap.new(128 << 20), link = heap.allocate(0, [none], [])
  for _ in 1..10_000_000 { link = heap.allocate(0, [link], []) }
  _ = heap.add_root(link)
  heap.collect()
  check(heap.stats.live_objects == 10_000_000, "the whole chain is found")
}

fn main() {
  run_traffic()
  run_random_deaths()
  run_long_chain()
}
