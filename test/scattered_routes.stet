// Counts the collections in long runs of half-empty heaps whose routes are scattered.

import markregion { Heap }
import random
import ../fixtures/cars { Chain }
import ../fixtures/common { check, mib }
import ../fixtures/routes { Depot }

// From the newest car, keeps 13 and unlinks 4, over and over.
fn thin_out(edit heap: Heap, chain: Chain) {
  var next = some(heap.root(chain.newest))
  loop {
    for _ in 0..12 { next = heap.ref(next else return, 0) }
    last_kept = next else return
    for _ in 0..5 { next = heap.ref(next else break, 0) }
    heap.set_ref(last_kept, 0, next)
  }
}

fn replace_routes_at_random(seed: Int) {
  var depot = Depot.new(Heap.new(256 * mib), 7000), rng = random.new(seed)
  for _ in 0..7000 { depot.add_route(rng.between(1000, 2000)) }
  _ = Chain.new(edit depot.heap, 1_500_000)

  before = depot.heap.stats.collections
  for _ in 0..10_000 {
    for _ in 0..10 {
      depot.replace_route(rng.below(7000), rng.between(1000, 2000))
    }

    _ = depot.heap.allocate_blank(4, 0, rng.between(0, 4 * mib / 4))
  }

  collections = depot.heap.stats.collections - before
  Console.print("routes replaced at random: {collections} collections")
  check(collections <= 400, "it doesn't collect three times as often")
  check(depot.has_its_routes(), "each route keeps its data")
}

// Returns how many collections the snapshots take.
fn keep_every_fiftieth_route(bytes: Int, routes: Size, cars: Int, snapshots: Int) -> Int {
  var depot = Depot.filled(Heap.new(bytes), routes, 1000)
  depot.thin_out(0, 50)

  edit heap = depot.heap
  thin_out(edit heap, Chain.new(edit heap, cars))
  heap.collect()
  if bytes == 256 * mib {
    check(heap.stats.live_bytes == 131_918_500, "it's nearly half full")
  }

  before = heap.stats.collections
  for _ in 0..snapshots { _ = heap.allocate_blank(4, 0, bytes / 128 / 4) }
  collections = heap.stats.collections - before
  Console.print("scattered routes in {bytes >> 20} MiB: {collections} collections")
  check(depot.has_its_routes(), "each route keeps its data")
  collections
}

fn main() {
  check(keep_every_fiftieth_route(32 * mib, 3000, 657_000, 50_000) <= 3570, "a town recovers")
  check(keep_every_fiftieth_route(256 * mib, 23_500, 5_310_000, 5000) <= 357, "a city recovers")
  replace_routes_at_random(1)
}
