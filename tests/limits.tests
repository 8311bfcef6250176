// Heaps whose limit changes while they run.

import ../markregion { Heap, LimitTooLow, OutOfMemory }
import ../fixtures/cars { Chain, after_rush_hour, change_lanes, thin_out_roots }
import ../fixtures/common { kib, mib }

fn fill_with_cars(edit heap: Heap) -> Chain {
  var chain = Chain.new(edit heap, 1)
  loop {
    chain.add_car(edit heap) catch _ { return chain }
  }
}

test "a heap that has refused a car goes on once its limit is raised" {
  set_time_limit(120s)
  var heap = Heap.between(mib, 16 * mib)
  var chain = fill_with_cars(edit heap)
  (stats, offset) = (heap.stats, heap.offset(heap.root(chain.newest)))
  heap.set_limit(256 * mib)
  expect heap.limit() == 268_435_456 and heap.size() == 16 * mib
  expect heap.stats == stats and heap.offset(heap.root(chain.newest)) == offset

  while chain.cars < 1_000_000 { chain.add_car(edit heap) }
  expect chain.is_whole(heap)
}

test "a heap of one size can be given a higher limit, and keeps that size as its least" {
  var heap = Heap.new(4 * mib)
  expect heap.limit() == 4_194_304
  chain = Chain.new(edit heap, 60_000)
  heap.set_limit(64 * mib)
  expect heap.allocate_blank(0, 0, 20 * mib / 4) succeeds
  expect 43 * mib <= heap.size() <= 64 * mib and chain.is_whole(heap)

  chain.drop(edit heap)
  heap.trim()
  expect heap.size() == 4 * mib
}

test "a lower limit that's above the size is rounded down, and only stops growth" {
  var heap = Heap.between(mib, 1024 * mib)
  heap.set_limit(8_388_708)
  expect heap.limit() == 8_388_608 and heap.stats.collections == 0
  expect heap.allocate_blank(0, 0, 10 * mib / 4) fails OutOfMemory { .. }
  expect heap.size() == mib
}

test "a limit at or above the size leaves the statistics and the count toward three alone" {
  var (heap, _) = after_rush_hour()
  for _ in 0..2 { change_lanes(edit heap) }
  stats = heap.stats
  heap.set_limit(each(heap.size(), heap.limit(), 8192 * mib))
  expect heap.stats == stats
  change_lanes(edit heap)
  expect heap.stats.shrinks == 1
}

test "a limit below the size shrinks the heap to the fitting size under it" {
  var (heap, chain) = after_rush_hour()
  (limit, size) = each((heap.size() - 1, 640 * kib), (520 * kib, 520 * kib), (320 * kib, 320 * kib))
  heap.set_limit(limit)
  expect heap.limit() == limit - limit % (8 * kib) and heap.size() == size
  expect heap.stats.shrinks == 1 and chain.is_whole(heap)
}

test "a heap that a limit has shrunk takes three more lulls to shrink again" {
  var (heap, chain) = after_rush_hour()
  for _ in 0..2 { change_lanes(edit heap) }
  heap.set_limit(mib)
  chain.drop(edit heap)
  for lull in 1..=3 {
    change_lanes(edit heap)
    expect heap.stats.shrinks == 1 + Int(lull == 3)
  }
}

test "a heap that a limit has shrunk holds as many cars as one that was made with that limit" {
  limit = each(32, 40, 256, 1024) * kib
  var changed = Heap.between(32 * kib, 64 * mib), made = Heap.between(32 * kib, limit)
  _ = changed.allocate_blank(0, 0, mib / 4)
  changed.set_limit(limit)
  expect fill_with_cars(edit changed).cars == fill_with_cars(edit made).cars
  expect changed.size() == limit
}

test "a limit is only too low for more cars than a heap of that size holds" {
  (limit, extra) = (each(32, 256, 1024) * kib, each(0, 1))
  var made = Heap.new(limit), heap = Heap.between(32 * kib, 64 * mib)
  chain = Chain.new(edit heap, fill_with_cars(edit made).cars + extra)
  _ = heap.allocate_blank(0, 0, mib / 4)
  if extra == 0 {
    heap.set_limit(limit)
    expect heap.size() == limit
  } else {
    expect heap.set_limit(limit) fails LimitTooLow { .. }
  }

  expect chain.is_whole(heap)
}

test "cars fit in a limit that they nearly fill, though their blocks were too full to compact" {
  var heap = Heap.between(32 * kib, each(4, 64) * mib)
  var chain = Chain.new(edit heap, 1), passing = Chain.new(edit heap, 1)
  while chain.cars < 100_000 {
    chain.add_car(edit heap)
    if chain.cars % 4 == 0 { passing.add_car(edit heap) }
  }

  passing.drop(edit heap)
  heap.set_limit(3328 * kib)
  expect heap.stats.live_bytes == 3_200_000 and heap.size() == 3328 * kib
  expect heap.stats.shrinks == 1 and chain.is_whole(heap)
}

// Four routes and a stop are made in each block. They're traced apart, since the routes have the
// first roots, and then the routes alone take as many blocks as they did with the stops.
test "objects that fit in a limit as they lie aren't moved so that they no longer do" {
  var heap = Heap.between(32 * kib, 64 * mib)
  first = heap.allocate_blank(0, 0, mib / 4)
  roots = List.filled_by(500, _ => heap.add_root(first))
  for block in 0..100 {
    for route in 0..4 {
      heap.set_root(roots[4 * block + route], heap.allocate_blank(3, 0, 419))
    }

    heap.set_root(roots[400 + block], heap.allocate_blank(4, 0, 299))
  }

  heap.set_limit(each(103, 104, 108) * 8 * kib)
  expect heap.size() == heap.limit() and heap.stats.live_objects == 500
}

test "a limit that's too low leaves the old limit, the size and the count toward three" {
  var (heap, chain) = after_rush_hour()
  for _ in 0..2 { change_lanes(edit heap) }
  (size, collections) = (heap.size(), heap.stats.collections)
  expect heap.set_limit(128 * kib + 1) fails LimitTooLow { limit: 131_072, live_bytes: 262_144 }
  expect heap.limit() == 64 * mib and heap.size() == size and chain.is_whole(heap)
  expect heap.stats.collections == collections + 1 and heap.stats.shrinks == 0
  change_lanes(edit heap)
  expect heap.stats.shrinks == 1

  chain.drop(edit heap)
  heap.set_limit(128 * kib)
  expect heap.size() == 128 * kib
}

test "a large object and a small one need a block each, though their bytes would fit in fewer" {
  var heap = Heap.between(32 * kib, 64 * mib)
  chain = Chain.new(edit heap, 1)
  route = heap.add_root(heap.allocate(3, [], [u32(5); 2100]))
  offset = heap.offset(heap.root(route))
  expect heap.set_limit(32 * kib) fails LimitTooLow { .. }
  expect heap.offset(heap.root(route)) == offset

  heap.set_limit(40 * kib)
  expect heap.data(heap.root(route)) == [u32(5); 2100] and chain.is_whole(heap)
}

test "scattered routes with a root each outlast a limit that's too low, and then one that fits" {
  var heap = Heap.between(32 * kib, 64 * mib)
  routes = List.filled_by(10_000, number => heap.add_root(heap.allocate(3, [], [u32(number); 600])))
  kept = thin_out_roots(edit heap, routes, 99, 100)
  size = heap.size()
  expect heap.set_limit(128 * kib) fails LimitTooLow { limit: 131_072, live_bytes: 241_200 }
  expect heap.size() == size and heap.limit() == 64 * mib

  heap.set_limit(512 * kib)
  expect heap.size() == 524_288
  expect every index in 0..100 {
    heap.data(heap.root(kept[index])) == [u32(100 * index + 99); 600]
  }
}

expect "{LimitTooLow { limit: 32_768, live_bytes: 40_000 }}"
  == "the heap's 40000 live bytes don't fit in a limit of 32768 bytes"
