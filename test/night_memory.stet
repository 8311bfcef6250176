// Checks that what a heap needed for the rush hour goes back to the system once it has shrunk.

import markregion { Heap, Ref, Root }
import ../fixtures/cars {
  Chain, check_rooted_cars, long_list, make_lane_changes, make_rooted_cars, thin_out_roots,
}
import ../fixtures/common { check, kib, mib }
import ./memory { held }

fn check_memory(most: Int, what: Str) {
  Console.print("{what}: {held() >> 20} MiB")
  check(held() < most, "the memory follows the size and the roots")
}

fn cars_in(heap: Heap, chain: Chain) -> List<Ref?> {
  var cars = long_list<Ref?>(), next = some(heap.root(chain.newest))
  while next is some(car) {
    cars.push(car)
    next = heap.ref(car, 0)
  }

  cars
}

fn remove_every_root() {
  var heap = Heap.between(256 * kib, 8192 * mib)
  for car in take make_rooted_cars(edit heap, 3_000_000) { heap.remove_root(car) }
  heap.set_limit(8 * mib)
  heap.trim()
  make_lane_changes(edit heap, 20_000_000)
  check_memory(10 * mib, "no root")
  check(heap.size() == 256 * kib, "it stays at its least size")
}

fn keep_every_twentieth_root() {
  var heap = Heap.between(mib, 8192 * mib)
  cars = make_rooted_cars(edit heap, 2_000_000)
  make_lane_changes(edit heap, 20_000_000)
  kept = thin_out_roots(edit heap, cars, 19, 20)
  heap.set_limit(64 * mib)
  check(heap.size() == 8_003_584, "it takes the fitting size")
  check_memory(20 * mib, "100,000 roots")
  make_lane_changes(edit heap, 20_000_000)
  check_memory(20 * mib, "100,000 roots, later")
  check_rooted_cars(heap, kept, 19, 20)
}

fn pass_every_car_at_once() {
  var heap = Heap.between(mib, 8192 * mib)
  chain = Chain.new(edit heap, 3_000_000)
  _ = heap.allocate(0, cars_in(heap, chain), [])
  chain.drop(edit heap)
  heap.set_limit(8 * mib)
  heap.trim()
  check_memory(10 * mib, "after three million references")
  check(heap.size() == mib and heap.stats.live_objects == 0, "nothing is left")
}

// Every way in which a caller can make a heap keep something besides its array.
type Rush = roots | references | refused_references | routes | waiting_cars

// Runs a rush hour, and returns the roots that are left of it.
fn run_rush_hour(edit heap: Heap, rush: Rush, cars: Size) -> List<Root> {
  if rush == :roots {
    return thin_out_roots(edit heap, make_rooted_cars(edit heap, cars), 999, 1000)
  }

  chain = Chain.new(edit heap, cars)
  match rush {
    :roots => {}
    :references => _ = heap.allocate(0, cars_in(heap, chain), [])
    :refused_references => {
      heap.set_limit(heap.size())
      var nothing = long_list<Ref?>()
      nothing.grow_to(heap.size() / 4, none)
      _ = heap.allocate(0, nothing, []) catch _ { heap.root(chain.newest) }
    }
    :routes => for _ in 0..cars / 100 {
      heap.set_root(chain.newest, heap.allocate(3, [heap.root(chain.newest)], [u32(0); 600]))
    }

    // Each of these has a reference that's still to be followed while the trace goes deeper.
    :waiting_cars => for _ in 0..cars {
      heap.set_root(
        chain.newest,
        heap.allocate(1, [heap.root(chain.newest), heap.root(chain.newest)], []),
      )
    }
  }

  heap.collect()
  chain.drop(edit heap)
  []
}

// Every way in which a heap comes to shrink.
type Ebb = trim | lower_limit | lane_changes

// One heap goes through them all, since the runtime may keep more of a list the second time.
fn run_every_day(cars: Size) {
  var heap = Heap.between(mib, 8192 * mib)
  for rush in Rush.all {
    for ebb in Ebb.all {
      heap.set_limit(8192 * mib)
      kept = run_rush_hour(edit heap, rush, cars)
      match ebb {
        :trim => heap.trim()
        :lower_limit => heap.set_limit(8 * mib)
        :lane_changes => while heap.size() > mib { make_lane_changes(edit heap, 1000) }
      }

      check_memory(10 * mib, "{cars} cars, {rush}, {ebb}")
      check_rooted_cars(heap, kept, 999, 1000)
      for car in take kept { heap.remove_root(car) }
    }
  }

  check(heap.size() == mib, "it ends at its least size")
}

fn main() {
  remove_every_root()
  keep_every_twentieth_root()
  pass_every_car_at_once()
  for cars in [400_000, 2_000_000] { run_every_day(cars) }
}
