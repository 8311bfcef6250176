// Heaps in which a few long routes survive here and there.

import ../fixtures/cars { make_lane_changes }
import ../fixtures/common { follow, kib, mib }
import ../fixtures/routes { Depot }
import ../markregion { Heap, Root }

// Thins the routes out, and checks that a collection leaves the rest where they are.
fn Depot.scatter(edit self, first: Int, step: Int) {
  @thin_out(first, step)
  offsets = @offsets()
  @heap.collect()
  expect @offsets() == offsets
}

// Returns how many collections that took.
fn Depot.change_lanes(edit self, count: Int) -> Int {
  before = @heap.stats.collections
  make_lane_changes(edit @heap, count)
  @heap.stats.collections - before
}

fn ten_scattered_routes() -> Depot {
  var depot = Depot.filled(Heap.new(64 * mib), 15_000, 1000)
  depot.scatter(1499, 1500)
  depot
}

test "ten scattered routes leave room for a table of nearly half the heap" {
  var depot = ten_scattered_routes()
  expect depot.heap.allocate_blank(0, 0, each(10, 31) * mib / 4) succeeds
  expect depot.has_its_routes()
}

test "a heap that keeps every fourth of a heapful of routes has room for lane changes" {
  set_time_limit(120s)
  var depot = Depot.new(Heap.new(64 * mib), 32_768)
  loop {
    depot.add_route(520) catch _ { break }
  }

  expect depot.kept.size == 30_954
  depot.scatter(0, 4)
  expect depot.change_lanes(10_000_000) <= 20
  expect depot.has_its_routes()
}

test "lane changes take a handful of collections, though routes survive in nearly every block" {
  set_time_limit(120s)
  var depot = Depot.new(Heap.new(64 * mib), 32_768)
  for _ in 0..30_800 { depot.add_route(520) }
  depot.scatter(0, 4)
  expect depot.change_lanes(10_000_000) <= 20
  expect depot.has_its_routes()
}

test "five routes leave room for a table of 100 KiB in a heap of 256 KiB" {
  var depot = Depot.filled(Heap.new(256 * kib), 50, 1000)
  depot.scatter(9, 10)
  expect depot.heap.allocate_blank(0, 0, 25_600) succeeds
  expect depot.has_its_routes()
}

test "every reference to a route that moves leads to one copy, even one in the new object" {
  var depot = Depot.filled(Heap.new(64 * mib), 15_000, 1000, ref_count: 2)
  places = List.filled_by(10, number => 1500 * number + 1499)
  for number, place in places {
    car = depot.heap.allocate(2, [depot.route(place)], [])
    depot.heap.set_ref(depot.route(place), 0, depot.route(places[(number + 1) % 10]))
    depot.heap.set_ref(depot.route(place), 1, car)
  }

  depot.scatter(1499, 1500)
  (offsets, evacuated) = (depot.offsets(), depot.heap.stats.evacuated)
  routes = places.map(place => some(depot.route(place)))
  object = depot.heap.allocate(0, routes, List.filled(10 * mib / 4, u32(7)))
  for number, place in places {
    route = depot.route(place)
    ways = [
      follow(depot.heap, object, number),
      follow(depot.heap, depot.route(places[(number + 9) % 10]), 0),
      follow(depot.heap, follow(depot.heap, route, 1), 0),
    ]
    expect ways.all(way => depot.heap.offset(way) == depot.heap.offset(route))
    expect depot.heap.offset(route) != offsets[number] and depot.heap.tag(route) == 1
  }

  expect depot.heap.stats.evacuated >= evacuated + 10
  expect depot.heap.data(object).all(word => word == 7) and depot.has_its_routes()
}

test "a heap whose routes have moved can be filled until it refuses, and then used again" {
  var depot = ten_scattered_routes(), tables = List<Root>()
  loop {
    table = depot.heap.allocate_blank(0, 0, 10 * mib / 4) catch _ { break }
    depot.heap.data(table).fill(u32(tables.size))
    tables.push(depot.heap.add_root(table))
  }

  expect tables.size >= 3
  for number, table in take tables {
    expect depot.heap.data(depot.heap.root(table)) == List.filled(10 * mib / 4, u32(number))
    depot.heap.remove_root(table)
  }

  expect depot.heap.allocate_blank(0, 0, 31 * mib / 4) succeeds
  expect depot.has_its_routes()
}

test "routes stay where they are for an object that fits between them, or that never could" {
  var depot = Depot.filled(Heap.new(256 * kib), 50, 1000)
  depot.scatter(9, 10)
  offsets = depot.offsets()
  for _ in 0..20 {
    expect depot.heap.allocate_blank(0, 0, 8000) succeeds
    expect depot.heap.allocate_blank(0, 0, 220 * kib / 4) fails markregion.OutOfMemory { .. }
  }

  expect depot.offsets() == offsets
}

test "routes stay where they are while the heap collects at its usual pace" {
  var depot = Depot.filled(Heap.new(1024 * kib), 240, 520)
  depot.scatter(0, 4)
  offsets = depot.offsets()

  // The routes keep half of the blocks from the lane changes.
  expect depot.change_lanes(1_000_000) >= 30 and depot.offsets() == offsets
}

test "routes stay where they are for a table that makes the heap collect early now and then" {
  var depot = Depot.filled(Heap.new(1024 * kib), 180, 1000)
  depot.scatter(9, 10)
  offsets = depot.offsets()

  // Only the top of the heap is wide enough for a table, so the second has to wait for the first.
  for _ in 0..10 {
    for _ in 0..2 { _ = depot.heap.allocate_blank(0, 0, 200 * kib / 4) }
    for _ in 0..500 { _ = depot.heap.allocate_blank(0, 0, 1000) }
  }

  expect depot.heap.stats.collections >= 30 and depot.offsets() == offsets
}
