// Checks that what a heap needed for the rush hour goes back to the system once it has shrunk.

import markregion { Heap, Ref, Root }
import ./memory { held }

const kib = 1024
const mib = 1024 * kib

fn check(holds: Bool, what: Str) {
  if not holds { panic("this should hold: {what}") }
}

fn check_memory(most: Int, what: Str) {
  Console.print("{what}: {held() >> 20} MiB")
  check(held() < most, "the memory follows the size and the roots")
}

fn change_lanes(edit heap: Heap, count: Int) {
  for _ in 0..count { _ = heap.allocate(2, [none, none], [0]) }
}

fn make_rooted_cars(edit heap: Heap, count: Size) -> List<Root> {
  List.filled_by(count, number => heap.add_root(heap.allocate(1, [none], [u32(number); 6])))
}

// Keeps the last root of every `step`.
fn thin_out(edit heap: Heap, take cars: List<Root>, step: Int) -> List<Root> {
  var kept = List<Root>()
  for number, car in take cars {
    if number % step == step - 1 { kept.push(car) } else { heap.remove_root(car) }
  }

  kept
}

fn check_cars(heap: Heap, kept: [Root], step: Int) {
  for index, car in kept {
    check(heap.data(heap.root(car)) == [u32((index + 1) * step - 1); 6], "a car keeps its number")
  }
}

fn make_chain(edit heap: Heap, cars: Size) -> Root {
  chain = heap.add_root(heap.allocate(1, [none], [u32(0); 6]))
  for number in 1..u32(cars) {
    heap.set_root(chain, heap.allocate(1, [heap.root(chain)], [number; 6]))
  }

  chain
}

fn cars_in(heap: Heap, chain: Root) -> List<Ref?> {
  var cars = List<Ref?>(), next = some(heap.root(chain))
  while next is some(car) {
    cars.push(car)
    next = heap.ref(car, 0)
  }

  cars
}

fn remove_every_root() {
  var heap = Heap.between(256 * kib, 8192 * mib)
  for car in take make_rooted_cars(edit heap, 3_000_000) { heap.remove_root(car) }
  heap.set_limit(8 * mib)
  heap.trim()
  change_lanes(edit heap, 20_000_000)
  check_memory(10 * mib, "no root")
  check(heap.size() == 256 * kib, "it stays at its least size")
}

fn keep_every_twentieth_root() {
  var heap = Heap.between(mib, 8192 * mib)
  cars = make_rooted_cars(edit heap, 2_000_000)
  change_lanes(edit heap, 20_000_000)
  kept = thin_out(edit heap, cars, 20)
  heap.set_limit(64 * mib)
  check(heap.size() == 8_003_584, "it takes the fitting size")
  check_memory(20 * mib, "100,000 roots")
  change_lanes(edit heap, 20_000_000)
  check_memory(20 * mib, "100,000 roots, later")
  check_cars(heap, kept, 20)
}

fn pass_every_car_at_once() {
  var heap = Heap.between(mib, 8192 * mib)
  chain = make_chain(edit heap, 3_000_000)
  _ = heap.allocate(0, cars_in(heap, chain), [])
  heap.remove_root(chain)
  heap.set_limit(8 * mib)
  heap.trim()
  check_memory(10 * mib, "after three million references")
  check(heap.size() == mib and heap.stats.live_objects == 0, "nothing is left")
}

fn main() {
  remove_every_root()
  keep_every_twentieth_root()
  pass_every_car_at_once()
}
