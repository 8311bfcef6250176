// Long, steady days in heaps that are at most half full. However its routes lie, such a heap
// collects at most three times as often as one that keeps as much alive side by side.

import random
import ../markregion { Heap, Root }

const heapfuls = 30

// Sizes are in words. On each tick, some routes and cars are replaced, and lane changes and one
// snapshot are made that nothing keeps.
data Day {
  size: Int,
  routes: Size,
  route_words: Size,  // A route has up to this many, and over half as many.
  spread: Int,        // At dawn, the routes are this many places apart.
  cars: Size,
  car_words: Size,
  has_holes: Bool,  // Whether the cars leave their blocks just too full to be compacted.
  new_routes: Int,
  new_cars: Int,
  lane_changes: Int,
  snapshot_words: Size,
  snapshots: Snapshots,
}

type Snapshots = all_alike | at_random | growing

fn Day.draw(edit rng: random.Rng) -> Day {
  size = rng.between(32, 96) * 2048
  need = size * (if rng.chance(0.7) { 49 } else { rng.between(10, 49) }) / 100
  route_words = rng.between(1024, 2048)
  snapshot_words = max((need * rng.between(40, 80) / 100) >> rng.below(6), route_words)
  left = need - snapshot_words
  routes = max(left * [5, 10, 30, 60, 90][rng.below(5)] / 100 / (route_words + 4), 1)
  car_words = [31, 100, 400][rng.below(3)]
  Day {
    size,
    routes,
    route_words,
    spread: rng.between(1, max(size * 4 / 5 / routes / route_words, 1)),
    cars: max((left - routes * (route_words + 4)) / (car_words + 2), 1),
    car_words,
    has_holes: rng.chance(0.6),
    new_routes: rng.below(4),
    new_cars: if rng.chance(0.5) { 0 } else { (snapshot_words / car_words) >> rng.below(6) },
    lane_changes: if rng.chance(0.5) { 0 } else { (snapshot_words / 25) >> rng.below(6) },
    snapshot_words,
    snapshots: Snapshots.all[rng.below(3)],
  }
}

// A tidy city makes its first routes side by side, and keeps those in place of the new ones.
type City { heap: Heap, is_tidy: Bool, routes: Root, fleet: Root, rng: random.Rng, made: Int = 0 }

fn City.at_dawn(day: Day, seed: u32, is_tidy: Bool) -> City {
  var heap = Heap.new(4 * day.size)
  fleet = heap.add_root(heap.allocate_blank(0, day.cars, 0))
  routes = heap.add_root(heap.allocate_blank(0, day.routes, 0))
  var city = City { heap, is_tidy, routes, fleet, rng: random.new(seed) }
  for place in 0..day.routes {
    for _ in 1..if is_tidy { 1 } else { day.spread } { city.make_garbage(day.route_words) }
    city.make_route(day, place, is_kept: true)
  }

  city.heap.collect()
  for place in 0..day.cars {
    city.make_car(day, place)
    if day.has_holes and place % 4 == 0 { city.make_garbage(day.car_words) }
  }

  city.heap.collect()
  city
}

fn City.make_garbage(edit self, words: Size) {
  _ = @heap.allocate_blank(0, 0, words)
  @made += words
}

fn City.make_route(edit self, day: Day, place: Int, is_kept: Bool) {
  words = @rng.between(day.route_words / 2, day.route_words)
  route = @heap.allocate_blank(1, 0, words)
  @heap.data(route)[words - 1] = u32(place)
  if is_kept { @heap.set_ref(@heap.root(@routes), place, route) }
  @made += words
}

fn City.make_car(edit self, day: Day, place: Int) {
  car = @heap.allocate_blank(2, 0, day.car_words)
  @heap.set_ref(@heap.root(@fleet), place, car)
  @made += day.car_words
}

// Returns how many collections the day took.
fn City.run(edit self, day: Day) -> Int {
  (before, end) = (@heap.stats.collections, heapfuls * day.size)
  @made = 0
  while @made < end {
    for _ in 0..day.new_routes { @make_route(day, @rng.below(day.routes), not @is_tidy) }
    for _ in 0..day.new_cars { @make_car(day, @rng.below(day.cars)) }
    for _ in 0..day.lane_changes { @make_garbage(99) }
    @make_garbage(match day.snapshots {
      :all_alike => day.snapshot_words
      :at_random => @rng.between(1, day.snapshot_words)
      :growing => day.snapshot_words * (end + min(@made, end)) / (2 * end)
    })
  }

  expect every place in 0..day.routes {
    @heap.ref(@heap.root(@routes), place) is some(route) and @heap.data(route).last() == u32(place)
  }

  @heap.stats.collections - before
}

fn compare_with_tidy_city(seed: u32) {
  var rng = random.new(seed)
  day = Day.draw(edit rng)
  var city = City.at_dawn(day, seed, is_tidy: false), tidy = City.at_dawn(day, seed, is_tidy: true)
  expect city.run(day) <= 3 * tidy.run(day)
}

test "a half-empty heap collects at most three times as often as a tidy one" (seed: u32) {
  set_time_limit(120s)
  compare_with_tidy_city(seed)
}

test "so does one that needs packing to keep to that" { compare_with_tidy_city(75) }

fn City.offsets(self, day: Day) -> List<Int?> {
  List.filled_by(
    day.routes,
    place => @heap.ref(@heap.root(@routes), place).map(route => @heap.offset(route)),
  )
}

test "a heap that was packed again and again is left alone once its routes settle" {
  busy = Day {
    size: 512 * 2048,
    routes: 200,
    route_words: 1024,
    spread: 1,
    cars: 1,
    car_words: 31,
    has_holes: false,
    new_routes: 3,
    new_cars: 0,
    lane_changes: 0,
    snapshot_words: 30_000,
    snapshots: :at_random,
  }

  var city = City.at_dawn(busy, 1, is_tidy: false)
  _ = city.run(busy)
  expect city.heap.stats.evacuated > 3 * busy.routes

  // New routes are no longer kept, and every other one of the old ones ends.
  city.is_tidy = true
  _ = city.run(busy)
  for place in 0..busy.routes by 2 { city.heap.set_ref(city.heap.root(city.routes), place, none) }
  offsets = city.offsets(busy)
  for _ in 0..2000 { city.make_garbage(busy.snapshot_words) }
  expect city.offsets(busy) == offsets
}
