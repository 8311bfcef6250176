// Roots that come and go in any order.

import random
import ../markregion { Heap, Ref, Root }

// Each root's car holds its number, which no other has.
type Car { root: Root, number: u32 }

type Fleet { heap: Heap, cars: List<Car> = [], made: u32 = 0 }

fn Fleet.new_car(edit self) -> Ref {
  @made += 1
  @heap.allocate(1, [none], [@made])
}

fn Fleet.add(edit self, count: Int) {
  for _ in 0..count {
    car = @new_car()
    @cars.push(Car { root: @heap.add_root(car), number: @made })
  }
}

// Keeps the cars that `is_kept` picks by their places in the fleet.
fn Fleet.thin_out(edit self, is_kept: fn(Int) -> Bool) {
  for place, car in take @cars.take() {
    if is_kept(place) { @cars.push(car) } else { @heap.remove_root(take car.root) }
  }
}

// Gives a few of the roots a new car.
fn Fleet.replace_some(edit self, edit rng: random.Rng) {
  for _ in 0..min(@cars.size, 10) {
    (place, car) = (rng.below(@cars.size), @new_car())
    @heap.set_root(@cars[place].root, car)
    @cars[place].number = @made
  }
}

fn Fleet.has_its_cars(self) -> Bool {
  @cars.all(car => @heap.data(@heap.root(car.root)) == [car.number])
}

// Every way that a collection comes about.
type Cause = collect | trim | allocation | packing

fn Fleet.collect(edit self, cause: Cause) {
  before = @heap.stats.collections
  match cause {
    :collect => @heap.collect()
    :trim => @heap.trim()
    :allocation => while @heap.stats.collections == before { _ = @heap.allocate_blank(0, 0, 400) }
    :packing => markregion.pack(edit @heap)
  }
}

test "a collection's work follows the roots that are held, and each keeps its own car" (seed: u32) {
  set_time_limit(120s)
  var rng = random.new(seed), fleet = Fleet { heap: Heap.between(32 << 10, 1 << 20) }
  for _ in 0..8 {
    fleet.add(rng.below(10 << rng.below(11)))
    for _ in 0..rng.between(1, 3) {
      (step, cut) = (rng.between(1, 2 << rng.below(10)), rng.between(0, fleet.cars.size))
      match rng.below(4) {
        0 => fleet.thin_out(place => place % step == step - 1)
        1 => fleet.thin_out(_ => rng.below(step) == 0)
        2 => fleet.thin_out(place => place < cut)
        else => fleet.thin_out(place => place >= cut)
      }

      fleet.replace_some(edit rng)
      fleet.collect(Cause.all[rng.below(Cause.all.size)])
      expect markregion.roots_to_trace(fleet.heap) <= 2 * fleet.cars.size + 64
      expect fleet.has_its_cars() and fleet.heap.stats.live_objects == fleet.cars.size
    }
  }
}
