// Times the night's lane changes after a rush hour in which every car had a root.

import markregion { Heap, Root }

const kib = 1024
const mib = 1024 * kib
const rush_hour_cars = 3_000_000

fn check(holds: Bool, what: Str) {
  if not holds { panic("this should hold: {what}") }
}

// Makes cars with a root each, numbered from `first`.
fn make_cars(edit heap: Heap, count: Size, first: Size = 0) -> List<Root> {
  List.filled_by(count, index => heap.add_root(heap.allocate(1, [none], [u32(first + index); 6])))
}

fn check_cars(heap: Heap, cars: [Root], first: Int, step: Int) {
  for index, car in cars {
    check(heap.data(heap.root(car)) == [u32(first + index * step); 6], "a root leads to its car")
  }
}

fn end_rush_hour(edit heap: Heap) {
  heap.set_limit(8 * mib)
  heap.trim()
}

fn time_lane_changes(edit heap: Heap) -> Duration {
  start = Clock.monotonic()
  for _ in 0..10_000_000 { _ = heap.allocate(2, [none, none], [0]) }
  Clock.monotonic() - start
}

// Makes 200 million lane changes in each heap. The two take turns, and each is judged by its
// quickest, since other scripts are running too.
fn compare_nights(edit heap: Heap, edit other: Heap) {
  var time = 1h, other_time = 1h
  for _ in 0..20 {
    time = min(time, time_lane_changes(edit heap))
    other_time = min(other_time, time_lane_changes(edit other))
  }

  Console.print("10 million lane changes: {time} against {other_time}")
  check(time <= other_time * 2, "removed roots don't slow the night down")
}

fn remove_every_root() {
  var heap = Heap.between(256 * kib, 8192 * mib)
  for car in take make_cars(edit heap, rush_hour_cars) { heap.remove_root(car) }
  end_rush_hour(edit heap)
  check(heap.size() == 256 * kib, "it shrinks to its least size")

  var chained = Heap.between(256 * kib, 8192 * mib)
  chain = chained.add_root(chained.allocate(1, [none], [u32(0); 6]))
  for number in 1..u32(rush_hour_cars) {
    chained.set_root(chain, chained.allocate(1, [chained.root(chain)], [number; 6]))
  }

  chained.remove_root(chain)
  end_rush_hour(edit chained)
  compare_nights(edit heap, edit chained)
}

fn keep_scattered_roots() {
  var heap = Heap.between(mib, 8192 * mib), kept = List<Root>()
  for number, car in take make_cars(edit heap, rush_hour_cars) {
    if number % 3000 == 2999 { kept.push(car) } else { heap.remove_root(car) }
  }

  end_rush_hour(edit heap)
  var fresh = Heap.new(mib)
  _ = make_cars(edit fresh, 1000)
  compare_nights(edit heap, edit fresh)

  morning = make_cars(edit heap, 100_000, rush_hour_cars)
  heap.collect()
  check_cars(heap, kept, 2999, 3000)
  check_cars(heap, morning, rush_hour_cars, 1)
}

fn main() {
  remove_every_root()
  keep_scattered_roots()
}
