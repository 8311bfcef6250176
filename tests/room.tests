// Rule 4: a heap of about twice the live data is enough, whatever it held earlier.

import random
import ../fixtures/common { kib }
import ../markregion { Heap, Root }

// A heap whose small objects all have one size.
type Town { heap: Heap, bytes: Int, car_words: Size, cars: List<Root> = [] }

fn Town.new(bytes: Int, car_words: Size) -> Town {
  Town { heap: Heap.new(bytes), bytes, car_words }
}

// Adds cars until one is refused.
fn Town.fill(edit self) {
  loop {
    car = @heap.allocate_blank(0, 0, @car_words - 1) catch _ { return }
    @cars.push(@heap.add_root(car))
  }
}

// Drops cars at random, until they take this much of the heap.
fn Town.thin_out(edit self, edit rng: random.Rng, percent: Int) {
  while 4 * @car_words * @cars.size > @bytes * percent / 100 {
    @heap.remove_root(@cars.swap_remove(rng.below(@cars.size)))
  }
}

// Makes a heapful of routes that nothing keeps, and returns how many collections that took.
fn Town.plan_routes(edit self, data_words: Size) -> Int {
  before = @heap.stats.collections
  for _ in 0..@bytes / 4 / data_words { _ = @heap.allocate_blank(0, 0, data_words) }
  @heap.stats.collections - before
}

test "a heap that's under half full after two rush hours has room for long routes" {
  var town = Town.new(1024 * kib, 8), rng = random.new(1)
  for percent in [10, 46] {
    town.fill()
    town.thin_out(edit rng, percent)
  }

  expect town.plan_routes(each(200, 600)) <= 20
}

test "a large object isn't refused just because one round of compaction frees no block" {
  var town = Town.new(64 * kib, 411)
  town.fill()

  // Each block keeps three of its four.
  for index in reverse 0..town.cars.size by 4 { town.heap.remove_root(town.cars.remove(index)) }
  expect town.heap.allocate_blank(0, 0, 600) succeeds
}

// Fills a heap of any size with cars of any size, and thins them out, a few times over.
fn after_rush_hours(edit rng: random.Rng, percent: Int) -> Town {
  blocks = rng.between(8, if rng.chance(0.2) { 24 } else { 300 })
  shortest = 2 << rng.below(if rng.chance(0.5) { 3 } else { 8 })
  var town = Town.new(blocks * 8 * kib, rng.between(shortest, 2 * shortest))
  for _ in 0..rng.between(1, 2) {
    town.fill()
    town.thin_out(edit rng, rng.between(1, 25))
  }

  town.fill()
  town.thin_out(edit rng, percent)
  town
}

test "whatever a heap held earlier, it can be filled to half without many collections" (seed: u32) {
  set_time_limit(120s)
  var rng = random.new(seed)
  percent = rng.between(40, 47)
  var town = after_rush_hours(edit rng, percent)
  left = town.bytes / 2 / 4 - town.car_words * town.cars.size
  expect town.plan_routes(rng.between(100, min(left - 3, 1000))) <= 20
}

test "cars are moved out of the only gap between bus lines that's wide enough for a table" {
  var town = Town.new(1024 * kib, 8)

  // The bus lines are spread over two thirds of the heap, and the cars take most of the rest.
  for number in 1..=170 {
    route = town.heap.allocate_blank(0, 0, 1000)
    if number % 10 == 0 { _ = town.heap.add_root(route) }
  }

  for _ in 0..9000 {
    town.cars.push(town.heap.add_root(town.heap.allocate_blank(0, 0, 7)))
  }

  expect town.heap.allocate_blank(0, 25_000, 0) succeeds
}

// Returns the most words that lie between two of these large objects, or one and an end of the
// heap.
fn Town.widest_gap(self, large: [Root]) -> Int {
  var widest = 0, end = 0
  for object in large.map(root => @heap.root(root)).sorted_by(object => @heap.offset(object)) {
    widest = max(widest, @heap.offset(object) - end)

    // A large object has three words of header, and takes whole lines of four.
    end = (@heap.offset(object) + 3 + @heap.data(object).size).round_up(4)
  }

  max(widest, @bytes / 4 - end)
}

test "a large object gets any gap that it fits in, if the heap is then half full" (seed: u32) {
  set_time_limit(120s)
  var rng = random.new(seed), bus_lines = List<Root>()
  var town = Town.new(rng.between(32, 128) * 8 * kib, rng.between(8, 8 << rng.below(7)))
  var left = town.bytes / 2 / 4

  // A few of many routes are kept. Each counts as the two blocks that it may keep from the cars.
  routes = rng.below(town.bytes / 4 / 1000)
  for _ in 0..routes {
    route = town.heap.allocate_blank(0, 0, rng.between(512, 1500))
    if rng.below(routes) < 8 and left > town.bytes / 4 / 4 {
      bus_lines.push(town.heap.add_root(route))
      left -= 2 * 2048
    }
  }

  town.fill()
  gap = town.widest_gap(bus_lines)
  words = min(if rng.chance(0.3) { gap } else { rng.between(gap / 2, gap) }, left)
  town.thin_out(edit rng, 100 * 4 * (left - words) / town.bytes)
  expect town.heap.allocate_blank(0, 0, words - 3) succeeds
}
