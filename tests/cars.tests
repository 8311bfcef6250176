// The traffic that the tests of resizing share.

import ../markregion { Heap, Ref, Root }

pub const kib = 1024
pub const mib = 1024 * kib

// Each car refers to the one before it, and every word of its data holds its number.
pub type Chain { pub newest: Root, pub cars: u32 }

pub fn Chain.new(edit heap: Heap, cars: Int) -> Chain {
  var chain = Chain { newest: heap.add_root(heap.allocate(1, [none], [u32(0); 6])), cars: 1 }
  while chain.cars < cars { chain.add_car(edit heap) }
  chain
}

pub fn Chain.add_car(edit self, edit heap: Heap) {
  heap.set_root(@newest, heap.allocate(1, [heap.root(@newest)], [@cars; 6]))
  @cars += 1
}

pub fn Chain.drop(take self, edit heap: Heap) { heap.remove_root(take @newest) }

pub fn Chain.is_whole(self, heap: Heap) -> Bool {
  var next = some(heap.root(@newest))
  for number in reverse 0..@cars {
    car = next else return false
    if heap.data(car) != [number; 6] { return false }
    next = heap.ref(car, 0)
  }

  next is none
}

pub fn follow(heap: Heap, object: Ref, index: Int) -> Ref {
  heap.ref(object, index) else panic("a reference was lost")
}

// Makes lane changes until one of them collects.
pub fn change_lanes(edit heap: Heap) {
  before = heap.stats.collections
  while heap.stats.collections == before { _ = heap.allocate(2, [none, none], [0]) }
}

// A heap of over 2 MiB, with a chain that takes an eighth of that.
pub fn after_rush_hour() -> (Heap, Chain) {
  var heap = Heap.between(32 * kib, 64 * mib)
  chain = Chain.new(edit heap, 8192)
  _ = heap.allocate_blank(0, 0, 600 * kib / 4)
  expect heap.size() > 2 * mib
  (heap, chain)
}
