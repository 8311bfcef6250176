// Makes room for 200 MiB in a heap of 1 GiB, where every fourth of 250,000 long routes survives.

import markregion { Heap }

fn main() {
  (places, route_words) = (250_000, 1000)
  start = Clock.monotonic()
  var heap = Heap.new(1 << 30)
  table = heap.add_root(heap.allocate_blank(0, places, 0))
  for place in 0..places {
    route = heap.allocate_blank(1, 0, route_words)
    heap.data(route).fill(u32(place))
    heap.set_ref(heap.root(table), place, route)
  }

  for place in 0..places {
    if place % 4 != 3 { heap.set_ref(heap.root(table), place, none) }
  }

  heap.collect()
  _ = heap.allocate_blank(0, 0, (200 << 20) / 4)
  for place in 3..places by 4 {
    route = heap.ref(heap.root(table), place) else panic("a route was lost")
    if heap.data(route) != List.filled(route_words, u32(place)) { panic("a route has changed") }
  }

  elapsed = Clock.monotonic() - start
  Console.print("long routes: {elapsed}, {heap.stats}")
  if elapsed >= 10s { panic("it should take under ten seconds") }
}
