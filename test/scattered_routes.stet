// Counts the collections in long runs of half-empty heaps whose routes are scattered.

import markregion { Heap, Root }
import random
import ../fixtures/cars { Chain }
import ../fixtures/common { check, mib }

fn add_route(edit heap: Heap, table: Root, place: Int, words: Size) {
  route = heap.allocate_blank(3, 0, words)
  heap.data(route).fill(u32(place))
  heap.set_ref(heap.root(table), place, route)
}

fn check_routes(heap: Heap, table: Root, step: Int) {
  for place in 0..heap.ref_count(heap.root(table)) by step {
    route = heap.ref(heap.root(table), place) else panic("a route was lost")
    check(heap.data(route).all(word => word == place), "a route keeps its data")
  }
}

// From the newest car, keeps 13 and unlinks 4, over and over.
fn thin_out(edit heap: Heap, chain: Chain) {
  var next = some(heap.root(chain.newest))
  loop {
    for _ in 0..12 { next = heap.ref(next else return, 0) }
    last_kept = next else return
    for _ in 0..5 { next = heap.ref(next else break, 0) }
    heap.set_ref(last_kept, 0, next)
  }
}

fn replace_routes_at_random(seed: Int) {
  var heap = Heap.new(256 * mib), rng = random.new(seed)
  table = heap.add_root(heap.allocate_blank(0, 7000, 0))
  for place in 0..7000 { add_route(edit heap, table, place, rng.between(1000, 2000)) }
  _ = Chain.new(edit heap, 1_500_000)

  before = heap.stats.collections
  for _ in 0..10_000 {
    for _ in 0..10 {
      add_route(edit heap, table, rng.below(7000), rng.between(1000, 2000))
    }

    _ = heap.allocate_blank(4, 0, rng.between(0, 4 * mib / 4))
  }

  Console.print("routes replaced at random: {heap.stats.collections - before} collections")
  check(heap.stats.collections - before <= 400, "it doesn't collect three times as often")
  check_routes(heap, table, 1)
}

// Returns how many collections the snapshots take.
fn keep_every_fiftieth_route(bytes: Int, routes: Size, cars: Int, snapshots: Int) -> Int {
  var heap = Heap.new(bytes)
  table = heap.add_root(heap.allocate_blank(0, routes, 0))
  for place in 0..routes { add_route(edit heap, table, place, 1000) }
  for place in 0..routes {
    if place % 50 != 0 { heap.set_ref(heap.root(table), place, none) }
  }

  thin_out(edit heap, Chain.new(edit heap, cars))
  heap.collect()
  if bytes == 256 * mib {
    check(heap.stats.live_bytes == 131_918_500, "it's nearly half full")
  }

  before = heap.stats.collections
  for _ in 0..snapshots { _ = heap.allocate_blank(4, 0, bytes / 128 / 4) }
  Console.print(
    "scattered routes in {bytes >> 20} MiB: {heap.stats.collections - before} collections"
  )
  check_routes(heap, table, 50)
  heap.stats.collections - before
}

fn main() {
  check(keep_every_fiftieth_route(32 * mib, 3000, 657_000, 50_000) <= 3570, "a town recovers")
  check(keep_every_fiftieth_route(256 * mib, 23_500, 5_310_000, 5000) <= 357, "a city recovers")
  replace_routes_at_random(1)
}
