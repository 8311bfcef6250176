// Rule 5 for any mix of sizes: a heap of 256 KiB or more never refuses what leaves it half full.

import random
import ../markregion { Heap, Root }

// The most data words that each kind of object has. It has at least half as many.
const sizes = [1, 8, 100, 511, 600, 1100, 2200, 4500, 20_000]

type Kept { root: Root, data_words: Size, number: u32 }

type City {
  heap: Heap,
  half: Int,  // Half of the heap's size, in words.
  kept: List<Kept> = [],
  live: Int = 0,  // The words of those, with their headers.
  made: u32 = 0,
}

fn City.new(edit rng: random.Rng) -> City {
  bytes = rng.between(256 << 10, if rng.chance(0.7) { 272 << 10 } else { 1 << 20 })

  // In a heap this small, the boundary would start at the top.
  heap = if rng.chance(0.2) { Heap.with_boundary(bytes >> 13, 4) } else { Heap.new(bytes) }
  City { heap, half: bytes / 4 / 2 }
}

fn words_of(data_words: Size) -> Int {
  data_words + if data_words < 512 { 1 } else { 3 }
}

// Returns false if the object is refused, which it may only be above half.
fn City.add(edit self, data_words: Size) -> Bool {
  object = @heap.allocate_blank(0, 0, data_words) catch _ {
    expect @live + words_of(data_words) > @half
    return false
  }

  @made += 1
  @heap.data(object).fill(@made)
  @kept.push(Kept { root: @heap.add_root(object), data_words, number: @made })
  @live += words_of(data_words)
  true
}

fn City.drop(edit self, index: Int) {
  Kept { root, data_words, number } = @kept.swap_remove(index)
  expect @heap.data(@heap.root(root)) == List.filled(data_words, number)
  @heap.remove_root(root)
  @live -= words_of(data_words)
}

// Adds objects of up to three kinds, until one is refused.
fn City.fill(edit self, edit rng: random.Rng) {
  kinds = List.filled_by(3, _ => sizes[rng.below(sizes.size)])
  loop {
    most = kinds[rng.below(kinds.size)]
    if not @add(rng.between(most / 2, most)) { return }
  }
}

// Drops objects until at most this many words are live. It's those at random, or else those in
// every other stripe of the heap first.
fn City.thin_out(edit self, edit rng: random.Rng, words: Int) {
  if rng.chance(0.5) {
    stripe = rng.between(512, 8192)
    for index in reverse 0..@kept.size {
      if @heap.offset(@heap.root(@kept[index].root)) / stripe % 2 == 0 { @drop(index) }
    }
  }

  while @live > words { @drop(rng.below(@kept.size)) }
}

test "whatever a heap held earlier, any mix of sizes can fill it to half" (seed: u32) {
  set_time_limit(120s)
  var rng = random.new(seed), city = City.new(edit rng)
  for _ in 0..6 {
    city.fill(edit rng)
    city.thin_out(edit rng, rng.below(city.half))
    if rng.chance(0.5) { city.heap.collect() }

    // One object takes all that's left of the half. No object has 513 or 514 words.
    left = city.half - city.live
    if rng.chance(0.7) {
      expect city.add(if left >= 515 { left - 3 } else { min(left - 1, 511) })
    }
  }

  city.heap.collect()
  expect city.heap.stats.live_bytes == 4 * city.live
  city.thin_out(edit rng, 0)
}

// Makes ten heapfuls of garbage, each object of which has from half of this many data words to all,
// and returns how many collections that took.
fn City.churn(edit self, seed: u32, most: Size) -> Int {
  var rng = random.new(seed), left = 20 * @half
  before = @heap.stats.collections
  while left > 0 {
    data_words = rng.between(most / 2, most)
    _ = @heap.allocate_blank(0, 0, data_words)
    left -= words_of(data_words)
  }

  @heap.stats.collections - before
}

fn compare_with_tidy_heap(seed: u32) {
  var rng = random.new(seed), city = City.new(edit rng)
  (route, garbage) = (sizes[rng.between(4, sizes.size - 1)], sizes[rng.between(2, sizes.size - 1)])
  filled = city.half * rng.between(150, 200) / 100
  while city.live < filled and city.add(rng.between(max(route / 2, 512), route)) {}
  city.thin_out(edit rng, rng.below(city.half - words_of(garbage)))

  var tidy = City { heap: Heap.new(8 * city.half), half: city.half }
  for kept in city.kept { expect tidy.add(kept.data_words) }
  expect city.churn(seed, garbage) <= 3 * tidy.churn(seed, garbage) + 10
  city.thin_out(edit rng, 0)
}

test "a heap collects about as often as one that only ever made its survivors" (seed: u32) {
  set_time_limit(120s)
  compare_with_tidy_heap(seed)
}

test "so does a small one whose widest gap has the spare blocks in it" {
  compare_with_tidy_heap(1_318_506_148)
}
