// Times the night's lane changes after a rush hour in which every car had a root.

import markregion { Heap }
import ../fixtures/cars {
  Chain, check_rooted_cars, make_lane_changes, make_rooted_cars, thin_out_roots,
}
import ../fixtures/common { check, kib, mib }

const rush_hour_cars = 3_000_000

fn end_rush_hour(edit heap: Heap) {
  heap.set_limit(8 * mib)
  heap.trim()
}

fn time_lane_changes(edit heap: Heap) -> Duration {
  start = Clock.monotonic()
  make_lane_changes(edit heap, 10_000_000)
  Clock.monotonic() - start
}

// Makes 200 million lane changes in each heap. The two take turns, and each is judged by its
// quickest, since other scripts are running too.
fn compare_nights(edit heap: Heap, edit other: Heap) {
  var time = 1h, other_time = 1h
  for _ in 0..20 {
    time = min(time, time_lane_changes(edit heap))
    other_time = min(other_time, time_lane_changes(edit other))
  }

  Console.print("10 million lane changes: {time} against {other_time}")
  check(time <= other_time * 2, "removed roots don't slow the night down")
}

fn remove_every_root() {
  var heap = Heap.between(256 * kib, 8192 * mib)
  for car in take make_rooted_cars(edit heap, rush_hour_cars) { heap.remove_root(car) }
  end_rush_hour(edit heap)
  check(heap.size() == 256 * kib, "it shrinks to its least size")

  var chained = Heap.between(256 * kib, 8192 * mib)
  Chain.new(edit chained, rush_hour_cars).drop(edit chained)
  end_rush_hour(edit chained)
  compare_nights(edit heap, edit chained)
}

fn keep_scattered_roots() {
  var heap = Heap.between(mib, 8192 * mib)
  kept = thin_out_roots(edit heap, make_rooted_cars(edit heap, rush_hour_cars), 2999, 3000)
  end_rush_hour(edit heap)
  var fresh = Heap.new(mib)
  _ = make_rooted_cars(edit fresh, 1000)
  compare_nights(edit heap, edit fresh)

  morning = make_rooted_cars(edit heap, 100_000, rush_hour_cars)
  heap.collect()
  check_rooted_cars(heap, kept, 2999, 3000)
  check_rooted_cars(heap, morning, rush_hour_cars, 1)
}

fn main() {
  remove_every_root()
  keep_scattered_roots()
}
