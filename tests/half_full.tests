// Rule 4 for any mix of sizes: a heap of 256 KiB or more never refuses what leaves it half full.

import random
import ../markregion { Heap }
import ./kept { Kept, words_of }

// The most data words that each kind of object has. It has at least half as many.
const sizes = [1, 8, 100, 511, 600, 1100, 2200, 4500, 20_000]

type City {
  heap: Heap,
  half: Int,  // Half of the heap's size, in words.
  kept: Kept = Kept.new(),
}

fn City.new(edit rng: random.Rng) -> City {
  bytes = rng.between(256 << 10, if rng.chance(0.7) { 272 << 10 } else { 1 << 20 })

  // In a heap this small, the boundary would start at the top.
  heap = if rng.chance(0.2) { Heap.with_boundary(bytes >> 13, 4) } else { Heap.new(bytes) }
  City { heap, half: bytes / 4 / 2 }
}

// Returns false if the object is refused, which it may only be above half.
fn City.add(edit self, data_words: Size) -> Bool {
  object = @heap.allocate_blank(0, 0, data_words) catch _ {
    expect @kept.words + words_of(data_words) > @half
    return false
  }

  @kept.add(edit @heap, object, data_words)
  true
}

// Adds objects of up to three kinds, until one is refused.
fn City.fill(edit self, edit rng: random.Rng) {
  kinds = List.filled_by(3, _ => sizes[rng.below(sizes.size)])
  loop {
    most = kinds[rng.below(kinds.size)]
    if not @add(rng.between(most / 2, most)) { return }
  }
}

// Drops objects until at most this many words are live. It's those at random, or else those in
// every other stripe of the heap first.
fn City.thin_out(edit self, edit rng: random.Rng, words: Int) {
  if rng.chance(0.5) {
    stripe = rng.between(512, 8192)
    for index in reverse 0..@kept.objects.size {
      if @kept.offset(@heap, index) / stripe % 2 == 0 { @kept.drop(edit @heap, index) }
    }
  }

  @kept.thin_out(edit @heap, edit rng, words)
}

test "whatever a heap held earlier, any mix of sizes can fill it to half" (seed: u32) {
  set_time_limit(120s)
  var rng = random.new(seed), city = City.new(edit rng)
  for _ in 0..6 {
    city.fill(edit rng)
    city.thin_out(edit rng, rng.below(city.half))
    if rng.chance(0.5) { city.heap.collect() }

    // One object takes all that's left of the half. No object has 513 or 514 words.
    left = city.half - city.kept.words
    if rng.chance(0.7) {
      expect city.add(if left >= 515 { left - 3 } else { min(left - 1, 511) })
    }
  }

  city.heap.collect()
  expect city.heap.stats.live_bytes == 4 * city.kept.words
  city.thin_out(edit rng, 0)
}

// Makes ten heapfuls of garbage, each object of which has from half of this many data words to all,
// and returns how many collections that took.
fn City.churn(edit self, seed: u32, most: Size) -> Int {
  var rng = random.new(seed), left = 20 * @half
  before = @heap.stats.collections
  while left > 0 {
    data_words = rng.between(most / 2, most)
    _ = @heap.allocate_blank(0, 0, data_words)
    left -= words_of(data_words)
  }

  @heap.stats.collections - before
}

fn compare_with_tidy_heap(seed: u32) {
  var rng = random.new(seed), city = City.new(edit rng)
  (route, garbage) = (sizes[rng.between(4, sizes.size - 1)], sizes[rng.between(2, sizes.size - 1)])
  filled = city.half * rng.between(150, 200) / 100
  while city.kept.words < filled and city.add(rng.between(max(route / 2, 512), route)) {}
  city.thin_out(edit rng, rng.below(city.half - words_of(garbage)))

  var tidy = City { heap: Heap.new(8 * city.half), half: city.half }
  for object in city.kept.objects { expect tidy.add(object.data_words) }
  expect city.churn(seed, garbage) <= 3 * tidy.churn(seed, garbage) + 10
  city.thin_out(edit rng, 0)
}

test "a heap collects about as often as one that only ever made its survivors" (seed: u32) {
  set_time_limit(120s)
  compare_with_tidy_heap(seed)
}

test "so does a small one whose widest gap has the spare blocks in it" {
  compare_with_tidy_heap(1_318_506_148)
}
