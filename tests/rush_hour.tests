// Heaps that grow and shrink.

import ../markregion { Heap, OutOfMemory, Ref, Root }

const kib = 1024
const mib = 1024 * kib

// Each car refers to the one before it, and every word of its data holds its number.
type Chain { newest: Root, cars: u32 }

fn Chain.new(edit heap: Heap, cars: Int) -> Chain {
  var chain = Chain { newest: heap.add_root(heap.allocate(1, [none], [u32(0); 6])), cars: 1 }
  while chain.cars < cars { chain.add_car(edit heap) }
  chain
}

fn Chain.add_car(edit self, edit heap: Heap) {
  heap.set_root(@newest, heap.allocate(1, [heap.root(@newest)], [@cars; 6]))
  @cars += 1
}

fn Chain.is_whole(self, heap: Heap) -> Bool {
  var next = some(heap.root(@newest))
  for number in reverse 0..@cars {
    car = next else return false
    if heap.data(car) != [number; 6] { return false }
    next = heap.ref(car, 0)
  }

  next is none
}

fn follow(heap: Heap, object: Ref, index: Int) -> Ref {
  heap.ref(object, index) else panic("a reference was lost")
}

// Makes lane changes until one of them collects.
fn change_lanes(edit heap: Heap) {
  before = heap.stats.collections
  while heap.stats.collections == before { _ = heap.allocate(2, [none, none], [0]) }
}

test "a heap starts at its least size, and garbage doesn't make it grow" {
  least = each(32 * kib, mib)
  var heap = Heap.between(least + 8191, 8192 * mib)
  for _ in 0..5 { change_lanes(edit heap) }
  expect heap.size() == least and heap.stats.growths == 0
}

test "a heap grows once an allocation finds the need over half of its size" {
  is_over_half = each(false, true)
  var heap = Heap.between(mib, 64 * mib)

  // With the lane change that's asked for, these take half of the heap, or one word more.
  chain = Chain.new(edit heap, mib / 2 / 32 - 1)
  _ = heap.add_root(heap.allocate_blank(0, 0, 3 + Int(is_over_half)))
  change_lanes(edit heap)
  expect heap.stats.growths == Int(is_over_half) and heap.stats.collections == 1
  expect if is_over_half { mib < heap.size() <= 3 * mib / 2 } else { heap.size() == mib }
  expect chain.is_whole(heap)
}

test "an explicit collection doesn't grow a heap, however full" {
  var heap = Heap.between(256 * kib, 64 * mib)
  chain = Chain.new(edit heap, 7000)
  heap.collect()
  expect heap.size() == 256 * kib and chain.is_whole(heap)
}

test "a heap grows sooner than refuse, though the need is under half" {
  var heap = Heap.between(32 * kib, 64 * mib)
  chain = Chain.new(edit heap, 1)
  expect heap.allocate_blank(0, 0, 3000) succeeds
  expect heap.size() == 256 * kib and heap.stats.growths == 1 and chain.is_whole(heap)
}

test "only a need over the limit is refused without growing" {
  is_over = each(false, true)
  var heap = Heap.between(32 * kib, mib + 8191)
  chain = Chain.new(edit heap, 1)
  expect heap.allocate_blank(0, 0, mib / 4 - 8 - 3 + Int(is_over)) fails OutOfMemory { .. }
  expect heap.size() == (if is_over { 32 * kib } else { mib }) and chain.is_whole(heap)
}

test "a heap grows for one large object, and then as far as its limit" {
  set_time_limit(120s)
  var heap = Heap.between(mib, 64 * mib)
  expect heap.allocate_blank(0, 0, 100 * mib / 4) fails OutOfMemory { .. }
  expect heap.size() == mib

  data = List.filled(30 * mib / 4, u32(9))
  table = heap.add_root(heap.allocate(0, [heap.allocate(1, [none], [u32(7); 6])], data))
  expect heap.data(follow(heap, heap.root(table), 0)) == [u32(7); 6]
  expect 60 * mib <= heap.size() <= 64 * mib

  var chain = Chain.new(edit heap, 1)
  loop {
    chain.add_car(edit heap) catch _ { break }
  }

  expect heap.size() == 64 * mib and heap.stats.live_bytes > 32 * mib
  expect chain.is_whole(heap) and heap.data(heap.root(table)) == data
}

test "the smallest heap grows to hold half of a limit of 256 KiB" {
  var heap = Heap.between(32 * kib, 256 * kib)
  chain = Chain.new(edit heap, 900)
  expect heap.allocate_blank(0, 0, 25_000) succeeds
  expect heap.size() == 256 * kib and chain.is_whole(heap)
}
