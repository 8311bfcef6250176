// Heaps that grow and shrink.

import ../markregion { Heap, OutOfMemory }
import ../fixtures/cars { Chain, after_rush_hour, change_lanes }
import ../fixtures/common { follow, kib, mib }
import ../fixtures/routes { Depot }

test "a heap starts at its least size, and garbage doesn't make it grow" {
  least = each(32 * kib, mib)
  var heap = Heap.between(least + 8191, 8192 * mib)
  for _ in 0..5 { change_lanes(edit heap) }
  expect heap.size() == least and heap.stats.growths == 0
}

test "a heap grows once an allocation finds the need over half of its size" {
  is_over_half = each(false, true)
  var heap = Heap.between(mib, 64 * mib)

  // With the lane change that's asked for, these take half of the heap, or one word more.
  chain = Chain.new(edit heap, mib / 2 / 32 - 1)
  _ = heap.add_root(heap.allocate_blank(0, 0, 3 + Int(is_over_half)))
  change_lanes(edit heap)
  expect heap.stats.growths == Int(is_over_half) and heap.stats.collections == 1
  expect if is_over_half { mib < heap.size() <= 3 * mib / 2 } else { heap.size() == mib }
  expect chain.is_whole(heap)
}

test "an explicit collection doesn't grow a heap, however full" {
  var heap = Heap.between(256 * kib, 64 * mib)
  chain = Chain.new(edit heap, 7000)
  heap.collect()
  expect heap.size() == 256 * kib and chain.is_whole(heap)
}

test "a heap grows sooner than refuse, though the need is under half" {
  var heap = Heap.between(32 * kib, 64 * mib)
  chain = Chain.new(edit heap, 1)
  expect heap.allocate_blank(0, 0, 3000) succeeds
  expect heap.size() == 256 * kib and heap.stats.growths == 1 and chain.is_whole(heap)
}

test "only a need over the limit is refused without growing" {
  is_over = each(false, true)
  var heap = Heap.between(32 * kib, mib + 8191)
  chain = Chain.new(edit heap, 1)
  expect heap.allocate_blank(0, 0, mib / 4 - 8 - 3 + Int(is_over)) fails OutOfMemory { .. }
  expect heap.size() == (if is_over { 32 * kib } else { mib }) and chain.is_whole(heap)
}

test "a heap grows for one large object, then as far as its limit, and is trimmed again" {
  set_time_limit(120s)
  var heap = Heap.between(mib, 64 * mib)
  expect heap.allocate_blank(0, 0, 100 * mib / 4) fails OutOfMemory { .. }
  expect heap.size() == mib

  data = List.filled(30 * mib / 4, u32(9))
  table = heap.add_root(heap.allocate(0, [heap.allocate(1, [none], [u32(7); 6])], data))
  expect heap.data(follow(heap, heap.root(table), 0)) == [u32(7); 6]
  expect 60 * mib <= heap.size() <= 64 * mib

  var chain = Chain.new(edit heap, 1)
  loop {
    chain.add_car(edit heap) catch _ { break }
  }

  expect heap.size() == 64 * mib and heap.stats.live_bytes > 32 * mib
  expect chain.is_whole(heap) and heap.data(heap.root(table)) == data

  heap.remove_root(table)
  chain.drop(edit heap)
  heap.trim()
  expect heap.size() == mib
}

test "the smallest heap grows to hold half of a limit of 256 KiB" {
  var heap = Heap.between(32 * kib, 256 * kib)
  heap.trim()
  expect heap.size() == 32 * kib
  chain = Chain.new(edit heap, 900)
  expect heap.allocate_blank(0, 0, 25_000) succeeds
  expect heap.size() == 256 * kib and chain.is_whole(heap)
}

test "a trim moves scattered routes down, and every way to one still leads to one copy" {
  var depot = Depot.filled(Heap.between(mib, 256 * mib), 15_000, 1000, ref_count: 2)
  depot.thin_out(1499, 1500)
  places = List.filled_by(10, number => 1500 * number + 1499)
  for number, place in places {
    car = depot.heap.allocate(1, [depot.route(place)], [u32(number); 6])
    route = follow(depot.heap, car, 0)
    depot.heap.set_ref(route, 0, depot.route(places[(number + 1) % 10]))
    depot.heap.set_ref(route, 1, car)
  }

  (size, offsets) = (depot.heap.size(), depot.offsets())
  depot.heap.collect()
  expect depot.offsets() == offsets and depot.heap.size() == size

  evacuated = depot.heap.stats.evacuated
  depot.heap.trim()
  heap = depot.heap
  expect heap.size() == mib and heap.stats.shrinks == 1 and heap.stats.evacuated >= evacuated + 20
  for number, place in places {
    route = depot.route(place)
    car = follow(heap, route, 1)
    expect follow(heap, depot.route(places[(number + 9) % 10]), 0) == route
    expect follow(heap, car, 0) == route
    expect heap.data(route) == [u32(place); 1000] and heap.data(car) == [u32(number); 6]
    expect heap.offset(route) + 1005 <= mib / 4 and heap.offset(car) + 8 <= mib / 4
  }
}

test "a trim goes no lower than 256 KiB, and a second one changes nothing" {
  var heap = Heap.between(32 * kib, 64 * mib)
  Chain.new(edit heap, 30_000).drop(edit heap)
  chain = Chain.new(edit heap, 10)
  for _ in 0..2 {
    heap.trim()
    expect heap.size() == 256 * kib and heap.stats.shrinks == 1 and chain.is_whole(heap)
  }
}

test "a trim only collects a heap that's over half full, or that has one size" {
  (limit, cars) = each((64 * mib, 30_000), (mib, 10))
  var heap = Heap.between(mib, limit)
  chain = Chain.new(edit heap, cars)
  heap.trim()
  expect heap.stats
    == markregion.Stats { collections: 1, live_objects: cars, live_bytes: 32 * cars }
  expect heap.size() == mib and chain.is_whole(heap)
}

test "a heap shrinks at the third lull, whatever explicit collections come between them" {
  var (heap, chain) = after_rush_hour()
  (size, explicit) = (heap.size(), each(0, 5))
  for _ in 0..3 {
    for _ in 0..explicit { heap.collect() }
    expect heap.size() == size
    change_lanes(edit heap)
  }

  expect 512 * kib <= heap.size() <= 768 * kib and heap.stats.shrinks == 1 and chain.is_whole(heap)
}

test "a refused allocation interrupts the lulls" {
  var (heap, _) = after_rush_hour()
  for _ in 0..2 { change_lanes(edit heap) }
  expect heap.allocate_blank(0, 0, 100 * mib / 4) fails OutOfMemory { .. }
  for lull in 1..=3 {
    change_lanes(edit heap)
    expect heap.stats.shrinks == Int(lull == 3)
  }
}

test "a heap that has shrunk takes three more lulls to shrink again" {
  var (heap, chain) = after_rush_hour()
  for _ in 0..2 { change_lanes(edit heap) }
  if each(false, true) { heap.trim() } else { change_lanes(edit heap) }
  chain.drop(edit heap)
  for lull in 1..=3 {
    change_lanes(edit heap)
    expect heap.stats.shrinks == 1 + Int(lull == 3)
  }
}

test "a reference that's given to the allocation that shrinks the heap leads to the one copy" {
  var (heap, chain) = after_rush_hour()
  data = List.filled(each(1, 600, 20_000), u32(5))
  var object = heap.allocate(0, [none, none], data)
  while heap.stats.shrinks == 0 {
    heap.set_ref(object, 0, none)
    object = heap.allocate(0, [object, heap.root(chain.newest)], data)
  }

  unrooted = follow(heap, object, 0)
  expect heap.data(unrooted) == data and follow(heap, unrooted, 1) == heap.root(chain.newest)
  expect follow(heap, object, 1) == heap.root(chain.newest) and chain.is_whole(heap)
}

test "an allocation that only collects to move small objects out of its way can grow the heap" {
  var heap = Heap.with_boundary(64, 1, 1024)
  chain = Chain.new(edit heap, 62 * 256)
  size = heap.size()

  // Growing leaves the cars at the bottom, and the boundary below them.
  change_lanes(edit heap)
  expect heap.stats.growths == 1
  _ = heap.allocate_blank(0, 0, size / 2 / 4)
  expect heap.stats.growths == 2 and heap.stats.collections == 2 and chain.is_whole(heap)
}

test "a Root that's dropped without being removed keeps its object through a trim" {
  var heap = Heap.between(32 * kib, 64 * mib)
  _ = heap.add_root(heap.allocate(1, [none], [u32(0); 6]))
  _ = heap.allocate_blank(3, 0, 262_144)
  heap.trim()
  expect heap.stats.live_objects == 1 and heap.stats.live_bytes == 32 and heap.size() == 262_144
}

test "two objects that are only headers are still apart after a trim" {
  var heap = Heap.between(32 * kib, 64 * mib)
  roots = (heap.add_root(heap.allocate(0, [], [])), heap.add_root(heap.allocate(255, [], [])))
  _ = heap.allocate_blank(3, 0, 262_144)
  heap.trim()
  expect heap.stats.live_objects == 2 and heap.stats.live_bytes == 8

  (first, second) = (heap.root(roots.0), heap.root(roots.1))
  expect heap.offset(first) != heap.offset(second)
  expect heap.tag(first) == 0 and heap.data(first).is_empty()
  expect heap.tag(second) == 255 and heap.data(second).is_empty()
}

test "a trim that leaves the size alone neither counts as a lull nor interrupts them" {
  var heap = Heap.between(mib, 64 * mib)
  _ = heap.allocate_blank(3, 0, 1_048_576)
  expect heap.size() == 10_493_952
  for _ in 0..2 { change_lanes(edit heap) }

  collections = heap.stats.collections
  route = heap.add_root(heap.allocate_blank(3, 0, 1_100_000))
  expect heap.stats.collections == collections
  heap.trim()
  expect heap.stats.collections == collections + 1 and heap.size() == 10_493_952

  heap.remove_root(route)
  change_lanes(edit heap)
  expect heap.size() == 1_048_576 and heap.stats.shrinks == 1
}

test "a car that's given many times to the allocation that grows the heap is still one car" {
  var heap = Heap.between(32 * kib, 64 * mib)
  car = heap.allocate(1, [none], [u32(7); 6])
  table = heap.add_root(heap.allocate(0, List.filled(100_000, some(car)), []))
  expect heap.size() == 1_007_616
  heap.collect()
  expect heap.stats.live_objects == 2 and heap.stats.live_bytes == 400_044

  found = follow(heap, heap.root(table), 0)
  expect heap.data(found) == [u32(7); 6]
  expect every index in 0..100_000 {
    heap.offset(follow(heap, heap.root(table), index)) == heap.offset(found)
  }
}
