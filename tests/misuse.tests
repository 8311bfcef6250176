// A caller's mistake has to stop the program, and say what it was.

import clock { FakeRandom }
import runtime
import sim
import tasks
import ../markregion { Heap, Ref, Root }
import ../fixtures/cars { make_rooted_cars, thin_out_roots }

// Returns the message of the panic that ends `run`.
fn panic_of(run: fn()) -> Text? {
  sim.allow_panics(1)
  tasks.isolated(() => run()) catch _ { return runtime.last_stop()?.message }
  none
}

// Every way to give a heap a Ref.
type RefUse =
  | tag
  | ref_count
  | offset
  | read_data
  | write_data
  | read_ref
  | store_into
  | store
  | allocate_small_with
  | allocate_large_with
  | add_root
  | set_root

// Uses `object` in one way. `other` is a current Ref, and both objects have a reference and data.
fn use_ref(edit heap: Heap, use: RefUse, object: Ref, other: Ref) {
  match use {
    :tag => _ = heap.tag(object)
    :ref_count => _ = heap.ref_count(object)
    :offset => _ = heap.offset(object)
    :read_data => _ = heap.data(object)[0]
    :write_data => heap.data(object)[0] = 99
    :read_ref => _ = heap.ref(object, 0)
    :store_into => heap.set_ref(object, 0, other)
    :store => heap.set_ref(other, 0, object)
    :allocate_small_with => _ = heap.allocate(0, [other, object], []) catch _ { return }
    :allocate_large_with => _ = heap.allocate(0, [other, object], [u32(0); 600]) catch _ { return }
    :add_root => _ = heap.add_root(object)
    :set_root => heap.set_root(heap.add_root(other), object)
  }
}

fn new_car(edit heap: Heap) -> Ref {
  heap.allocate(1, [none], [7]) catch _ { panic("the heap is nearly empty") }
}

// Every call that makes Refs expire.
type Expiry =
  | small
  | small_blank
  | large
  | large_blank
  | refused
  | refused_blank
  | collection
  | trim
  | same_limit
  | higher_limit

fn expire(edit heap: Heap, expiry: Expiry) {
  is_refused = {
    match expiry {
      :small => _ = heap.allocate(0, [], [])
      :small_blank => _ = heap.allocate_blank(0, 0, 0)
      :large => _ = heap.allocate(0, [], [u32(0); 600])
      :large_blank => _ = heap.allocate_blank(0, 0, 600)
      :refused => _ = heap.allocate(0, [], List.filled(20_000, u32(0)))
      :refused_blank => _ = heap.allocate_blank(0, 0, 20_000)
      :collection => heap.collect()
      :trim => heap.trim()
      :same_limit => heap.set_limit(heap.limit())
      :higher_limit => heap.set_limit(1 << 20)
    }

    false
  } catch _ {
    true
  }

  expect is_refused == (expiry is :refused | :refused_blank)
}

test "a Ref that has expired panics, whatever made it expire and however it's used" {
  (expiry, use) = (each(Expiry.all), each(RefUse.all))
  message = panic_of(() => {
    var heap = Heap.new(64 << 10)
    kept = new_car(edit heap)
    root = heap.add_root(kept)
    expire(edit heap, expiry)
    expect not heap.is_current(kept)
    use_ref(edit heap, use, kept, heap.root(root))
  })

  expect message == "this Ref has expired, or is from another heap"
}

test "a Ref is still current after any call but an allocation, a collection, a trim or a new limit" {
  use = each(RefUse.all)
  var heap = Heap.new(64 << 10)
  car = new_car(edit heap)
  use_ref(edit heap, use, car, car)
  expect heap.is_current(car) == (use is not :allocate_small_with | :allocate_large_with)
}

// The two heaps have had the same calls, so their objects and roots are in the same places.
test "a Ref from another heap panics, however it's used" {
  use = each(RefUse.all)
  message = panic_of(() => {
    var north = Heap.new(64 << 10), south = Heap.new(64 << 10)
    (bus, tram) = (new_car(edit north), new_car(edit south))
    expect not south.is_current(bus)
    use_ref(edit south, use, bus, tram)
  })

  expect message == "this Ref has expired, or is from another heap"
}

type RootUse = root | set_root | remove_root

test "a Root from another heap panics, however it's used" {
  use = each(RootUse.all)
  message = panic_of(() => {
    var north = Heap.new(64 << 10), south = Heap.new(64 << 10)
    bus = north.add_root(new_car(edit north))
    tram = south.add_root(new_car(edit south))
    match use {
      :root => _ = south.root(bus)
      :set_root => south.set_root(bus, south.root(tram))
      :remove_root => south.remove_root(bus)
    }
  })

  expect message == "this Root is from another heap"
}

test "so does one that's given to a heap which has removed most of its roots" {
  use = each(RootUse.all)
  message = panic_of(() => {
    var north = Heap.new(64 << 10), south = Heap.new(64 << 10)
    (bus, tram) = (last_of_many_roots(edit north), last_of_many_roots(edit south))
    match use {
      :root => _ = south.root(bus)
      :set_root => south.set_root(bus, south.root(tram))
      :remove_root => south.remove_root(bus)
    }
  })

  expect message == "this Root is from another heap"
}

fn last_of_many_roots(edit heap: Heap) -> Root {
  car = new_car(edit heap)
  others = List.filled_by(500, _ => heap.add_root(car))
  last = heap.add_root(car)
  for root in take others { heap.remove_root(root) }
  heap.collect()
  last
}

test "a least size above the limit panics" {
  least = each((1 << 20) + 1, 2 << 20)
  expect panic_of(() => { _ = Heap.between(least, 1 << 20) })
    == "the heap's least size is above its limit"
}

test "a new limit below the least size panics" {
  limit = each(1 << 20, (2 << 20) - 1)
  message = panic_of(() => {
    var heap = Heap.between(2 << 20, 4 << 20)
    heap.set_limit(limit) catch _ {}
  })

  expect message == "the heap's least size is above its limit"
}

test "a new limit is compared with the rounded least size" {
  var heap = Heap.between((2 << 20) + 100, 4 << 20)
  heap.set_limit(2 << 20)
  expect heap.limit() == 2 << 20
}

test "reading the limit expires nothing, and setting the same one does" {
  var heap = Heap.between(2 << 20, 4 << 20)
  car = new_car(edit heap)
  expect heap.limit() == 4 << 20 and heap.data(car) == [7]
  heap.set_limit(4 << 20)
  expect panic_of(() => { _ = heap.data(car)[0] })
    == "this Ref has expired, or is from another heap"
}

test "a limit below the size expires Refs, even if it's too low" {
  is_too_low = each(false, true)
  var heap = Heap.between(32 << 10, 1 << 20)
  route = heap.allocate_blank(0, 0, 20_000)
  _ = heap.add_root(route)
  heap.set_limit(if is_too_low { 32 << 10 } else { 128 << 10 }) catch _ { expect is_too_low }
  expect not heap.is_current(route)
}

// A source of random numbers that gives these, in turn.
type Draws { numbers: List<Int> }

Draws is Random {
  fn below(edit self, _n: Int) -> Int { @numbers.remove(0) }
  fn bytes(edit self, _n: Int) -> List<u8> { panic("a heap only draws a number") }
}

test "a Ref from another heap panics, though the two drew numbers that are close" {
  message = panic_of(() => {
    with Random = Draws { numbers: [1, 0] } {
      var north = Heap.new(1 << 20), south = Heap.new(1 << 20)
      bus = new_car(edit north)
      _ = new_car(edit south)
      _ = new_car(edit south)
      south.data(bus)[0] = 99
    }
  })

  expect message == "this Ref has expired, or is from another heap"
}

test "heaps that drew any two different numbers never take each other's Refs or Roots" (
  first: u16,
  apart: u8,
) {
  with Random = Draws { numbers: [first, Int(first) + 1 + apart] } {
    var north = Heap.new(64 << 10), south = Heap.new(64 << 10)
    (bus, tram) = (new_car(edit north), new_car(edit south))
    tram_root = south.add_root(tram)
    for _ in 0..300 {
      _ = north.add_root(new_car(edit north))
      _ = new_car(edit south)
      expect not north.is_current(tram) and not south.is_current(bus)
    }

    expect panic_of(() => { _ = north.root(tram_root) }) == "this Root is from another heap"
  }
}

// README.md gives this as the way to keep a test's heaps apart.
test "heaps that are made under one seeded source are told apart" (seed: u64)
    with Random = FakeRandom.new() {
  Random.seed = seed
  message = panic_of(() => {
    var north = Heap.new(1 << 20), south = Heap.new(1 << 20)
    (bus, _) = (new_car(edit north), new_car(edit south))
    south.data(bus)[0] = 99
  })

  expect message == "this Ref has expired, or is from another heap"
}

// Keeps every tenth of 50,000 cars, and trims the heap. Returns their offsets.
fn run_rush_hour(edit heap: Heap) -> List<Int> {
  kept = thin_out_roots(edit heap, make_rooted_cars(edit heap, 50_000), 0, 10)
  heap.trim()
  kept.map(root => heap.offset(heap.root(root)))
}

fn seeded_heap(seed: u64) -> Heap {
  with Random = FakeRandom { seed } { Heap.between(32 << 10, 64 << 20) }
}

test "heaps that are made under different seeds are told apart, and differ in nothing else" {
  message = panic_of(() => {
    var north = seeded_heap(42), south = seeded_heap(43)
    (north_offsets, south_offsets) = (
      run_rush_hour(edit north),
      run_rush_hour(edit south),
    ) catch _ {
      panic("the cars are far below the limit")
    }

    expect north.size() == 401_408 and south.size() == 401_408
    expect north.stats == south.stats and north_offsets == south_offsets
    (bus, _) = (new_car(edit north), new_car(edit south))
    south.data(bus)[0] = 99
  })

  expect message == "this Ref has expired, or is from another heap"
}
