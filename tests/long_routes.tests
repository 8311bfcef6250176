// Heaps in which a few long routes survive here and there.

import ../markregion { Heap, Ref, Root }

const kib = 1024
const mib = 1024 * kib

// A table of routes. Every data word of a route holds its place.
type Depot { heap: Heap, table: Root, route_words: Size, kept: List<Int> = [] }

fn Depot.new(bytes: Int, places: Size, route_words: Size) -> Depot {
  var heap = Heap.new(bytes)
  table = heap.add_root(heap.allocate_blank(0, places, 0))
  Depot { heap, table, route_words }
}

fn Depot.add_route(edit self, ref_count: Size = 0) {
  place = @kept.size
  route = @heap.allocate_blank(1, ref_count, @route_words)
  @heap.data(route).fill(u32(place))
  @heap.set_ref(@heap.root(@table), place, route)
  @kept.push(place)
}

// Keeps the routes at `first`, `first + step` and so on.
fn Depot.thin_out(edit self, first: Int, step: Int) {
  for place in @kept {
    if place % step != first { @heap.set_ref(@heap.root(@table), place, none) }
  }

  @kept.retain(place => place % step == first)
  offsets = @offsets()
  @heap.collect()
  expect @offsets() == offsets
}

fn Depot.follow(self, object: Ref, index: Int) -> Ref {
  @heap.ref(object, index) else panic("a reference was lost")
}

fn Depot.route(self, place: Int) -> Ref { @follow(@heap.root(@table), place) }
fn Depot.offsets(self) -> List<Int> { @kept.map(place => @heap.offset(@route(place))) }

fn Depot.has_its_routes(self) -> Bool {
  @kept.all(place => @heap.data(@route(place)) == List.filled(@route_words, u32(place)))
}

// Returns how many collections that took.
fn Depot.change_lanes(edit self, count: Int) -> Int {
  before = @heap.stats.collections
  for _ in 0..count { _ = @heap.allocate(2, [none, none], [0]) }
  @heap.stats.collections - before
}

fn ten_scattered_routes() -> Depot {
  var depot = Depot.new(64 * mib, 15_000, 1000)
  for _ in 0..15_000 { depot.add_route() }
  depot.thin_out(1499, 1500)
  depot
}

test "ten scattered routes leave room for a table of nearly half the heap" {
  var depot = ten_scattered_routes()
  expect depot.heap.allocate_blank(0, 0, each(10, 31) * mib / 4) succeeds
  expect depot.has_its_routes()
}

test "a heap that keeps every fourth of a heapful of routes has room for lane changes" {
  set_time_limit(120s)
  var depot = Depot.new(64 * mib, 32_768, 520)
  loop {
    depot.add_route() catch _ { break }
  }

  expect depot.kept.size == 30_954
  depot.thin_out(0, 4)
  expect depot.change_lanes(10_000_000) <= 20
  expect depot.has_its_routes()
}

test "lane changes take a handful of collections, though routes survive in nearly every block" {
  set_time_limit(120s)
  var depot = Depot.new(64 * mib, 32_768, 520)
  for _ in 0..30_800 { depot.add_route() }
  depot.thin_out(0, 4)
  expect depot.change_lanes(10_000_000) <= 20
  expect depot.has_its_routes()
}

test "five routes leave room for a table of 100 KiB in a heap of 256 KiB" {
  var depot = Depot.new(256 * kib, 50, 1000)
  for _ in 0..50 { depot.add_route() }
  depot.thin_out(9, 10)
  expect depot.heap.allocate_blank(0, 0, 25_600) succeeds
  expect depot.has_its_routes()
}

test "every reference to a route that moves leads to one copy, even one in the new object" {
  var depot = Depot.new(64 * mib, 15_000, 1000)
  for _ in 0..15_000 { depot.add_route(2) }
  places = List.filled_by(10, number => 1500 * number + 1499)
  for number, place in places {
    car = depot.heap.allocate(2, [depot.route(place)], [])
    depot.heap.set_ref(depot.route(place), 0, depot.route(places[(number + 1) % 10]))
    depot.heap.set_ref(depot.route(place), 1, car)
  }

  depot.thin_out(1499, 1500)
  (offsets, evacuated) = (depot.offsets(), depot.heap.stats.evacuated)
  routes = places.map(place => some(depot.route(place)))
  object = depot.heap.allocate(0, routes, List.filled(10 * mib / 4, u32(7)))
  for number, place in places {
    route = depot.route(place)
    ways = [
      depot.follow(object, number),
      depot.follow(depot.route(places[(number + 9) % 10]), 0),
      depot.follow(depot.follow(route, 1), 0),
    ]
    expect ways.all(way => depot.heap.offset(way) == depot.heap.offset(route))
    expect depot.heap.offset(route) != offsets[number] and depot.heap.tag(route) == 1
  }

  expect depot.heap.stats.evacuated >= evacuated + 10
  expect depot.heap.data(object).all(word => word == 7) and depot.has_its_routes()
}

test "a heap whose routes have moved can be filled until it refuses, and then used again" {
  var depot = ten_scattered_routes(), tables = List<Root>()
  loop {
    table = depot.heap.allocate_blank(0, 0, 10 * mib / 4) catch _ { break }
    depot.heap.data(table).fill(u32(tables.size))
    tables.push(depot.heap.add_root(table))
  }

  expect tables.size >= 3
  for number, table in take tables {
    expect depot.heap.data(depot.heap.root(table)) == List.filled(10 * mib / 4, u32(number))
    depot.heap.remove_root(table)
  }

  expect depot.heap.allocate_blank(0, 0, 31 * mib / 4) succeeds
  expect depot.has_its_routes()
}

test "routes stay where they are for an object that fits between them, or that never could" {
  var depot = Depot.new(256 * kib, 50, 1000)
  for _ in 0..50 { depot.add_route() }
  depot.thin_out(9, 10)
  offsets = depot.offsets()
  for _ in 0..20 {
    expect depot.heap.allocate_blank(0, 0, 8000) succeeds
    expect depot.heap.allocate_blank(0, 0, 220 * kib / 4) fails markregion.OutOfMemory { .. }
  }

  expect depot.offsets() == offsets
}

test "routes stay where they are while the heap collects at its usual pace" {
  var depot = Depot.new(1024 * kib, 240, 520)
  for _ in 0..240 { depot.add_route() }
  depot.thin_out(0, 4)
  offsets = depot.offsets()

  // The routes keep half of the blocks from the lane changes.
  expect depot.change_lanes(1_000_000) >= 30 and depot.offsets() == offsets
}

test "routes stay where they are for a table that makes the heap collect early now and then" {
  var depot = Depot.new(1024 * kib, 180, 1000)
  for _ in 0..180 { depot.add_route() }
  depot.thin_out(9, 10)
  offsets = depot.offsets()

  // Only the top of the heap is wide enough for a table, so the second has to wait for the first.
  for _ in 0..10 {
    for _ in 0..2 { _ = depot.heap.allocate_blank(0, 0, 200 * kib / 4) }
    for _ in 0..500 { _ = depot.heap.allocate_blank(0, 0, 1000) }
  }

  expect depot.heap.stats.collections >= 30 and depot.offsets() == offsets
}
