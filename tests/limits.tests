// Heaps whose limit changes while they run.

import ../markregion { Heap, LimitTooLow, OutOfMemory }
import ./cars { Chain, after_rush_hour, change_lanes, kib, mib }

fn fill_with_cars(edit heap: Heap) -> Chain {
  var chain = Chain.new(edit heap, 1)
  loop {
    chain.add_car(edit heap) catch _ { return chain }
  }
}

test "a heap that has refused a car goes on once its limit is raised" {
  set_time_limit(120s)
  var heap = Heap.between(mib, 16 * mib)
  var chain = fill_with_cars(edit heap)
  (stats, offset) = (heap.stats, heap.offset(heap.root(chain.newest)))
  heap.set_limit(256 * mib)
  expect heap.limit() == 268_435_456 and heap.size() == 16 * mib
  expect heap.stats == stats and heap.offset(heap.root(chain.newest)) == offset

  while chain.cars < 1_000_000 { chain.add_car(edit heap) }
  expect chain.is_whole(heap)
}

test "a heap of one size can be given a higher limit, and keeps that size as its least" {
  var heap = Heap.new(4 * mib)
  expect heap.limit() == 4_194_304
  chain = Chain.new(edit heap, 60_000)
  heap.set_limit(64 * mib)
  expect heap.allocate_blank(0, 0, 20 * mib / 4) succeeds
  expect 43 * mib <= heap.size() <= 64 * mib and chain.is_whole(heap)

  chain.drop(edit heap)
  heap.trim()
  expect heap.size() == 4 * mib
}

test "a lower limit that's above the size is rounded down, and only stops growth" {
  var heap = Heap.between(mib, 1024 * mib)
  heap.set_limit(8_388_708)
  expect heap.limit() == 8_388_608 and heap.stats.collections == 0
  expect heap.allocate_blank(0, 0, 10 * mib / 4) fails OutOfMemory { .. }
  expect heap.size() == mib
}

test "a limit at or above the size leaves the statistics and the count toward three alone" {
  var (heap, _) = after_rush_hour()
  for _ in 0..2 { change_lanes(edit heap) }
  stats = heap.stats
  heap.set_limit(each(heap.size(), heap.limit(), 8192 * mib))
  expect heap.stats == stats
  change_lanes(edit heap)
  expect heap.stats.shrinks == 1
}

test "a limit below the size shrinks the heap to the fitting size under it" {
  var (heap, chain) = after_rush_hour()
  (limit, size) = each((heap.size() - 1, 640 * kib), (520 * kib, 520 * kib), (320 * kib, 320 * kib))
  heap.set_limit(limit)
  expect heap.limit() == limit - limit % (8 * kib) and heap.size() == size
  expect heap.stats.shrinks == 1 and chain.is_whole(heap)
}

test "a heap that a limit has shrunk takes three more lulls to shrink again" {
  var (heap, chain) = after_rush_hour()
  for _ in 0..2 { change_lanes(edit heap) }
  heap.set_limit(mib)
  chain.drop(edit heap)
  for lull in 1..=3 {
    change_lanes(edit heap)
    expect heap.stats.shrinks == 1 + Int(lull == 3)
  }
}

test "a heap that a limit has shrunk holds as many cars as one that was made with that limit" {
  limit = each(32, 40, 256, 1024) * kib
  var changed = Heap.between(32 * kib, 64 * mib), made = Heap.between(32 * kib, limit)
  _ = changed.allocate_blank(0, 0, mib / 4)
  changed.set_limit(limit)
  expect fill_with_cars(edit changed).cars == fill_with_cars(edit made).cars
  expect changed.size() == limit
}

test "a limit is only too low for more cars than a heap of that size holds" {
  (limit, extra) = (each(32, 256, 1024) * kib, each(0, 1))
  var made = Heap.new(limit), heap = Heap.between(32 * kib, 64 * mib)
  chain = Chain.new(edit heap, fill_with_cars(edit made).cars + extra)
  _ = heap.allocate_blank(0, 0, mib / 4)
  if extra == 0 {
    heap.set_limit(limit)
    expect heap.size() == limit
  } else {
    expect heap.set_limit(limit) fails LimitTooLow { .. }
  }

  expect chain.is_whole(heap)
}

test "a limit that's too low leaves the old limit, the size and the count toward three" {
  var (heap, chain) = after_rush_hour()
  for _ in 0..2 { change_lanes(edit heap) }
  (size, collections) = (heap.size(), heap.stats.collections)
  expect heap.set_limit(128 * kib + 1) fails LimitTooLow { limit: 131_072, live_bytes: 262_144 }
  expect heap.limit() == 64 * mib and heap.size() == size and chain.is_whole(heap)
  expect heap.stats.collections == collections + 1 and heap.stats.shrinks == 0
  change_lanes(edit heap)
  expect heap.stats.shrinks == 1

  chain.drop(edit heap)
  heap.set_limit(128 * kib)
  expect heap.size() == 128 * kib
}

test "a large object and a small one need a block each, though their bytes would fit in fewer" {
  var heap = Heap.between(32 * kib, 64 * mib)
  chain = Chain.new(edit heap, 1)
  route = heap.add_root(heap.allocate(3, [], [u32(5); 2100]))
  offset = heap.offset(heap.root(route))
  expect heap.set_limit(32 * kib) fails LimitTooLow { .. }
  expect heap.offset(heap.root(route)) == offset

  heap.set_limit(40 * kib)
  expect heap.data(heap.root(route)) == [u32(5); 2100] and chain.is_whole(heap)
}

expect "{LimitTooLow { limit: 32_768, live_bytes: 40_000 }}"
  == "the heap's 40000 live bytes don't fit in a limit of 32768 bytes"
