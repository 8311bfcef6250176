// Checks a heap's size after every call against the rules in README.md, for any mix of objects.

import random
import ../fixtures/common { kib }
import ../markregion { Heap }
import ./kept { Kept, words_of }

const block = 8 * kib

// The most data words that each kind of object has. It has at least half as many.
const sizes = [16, 100, 511, 600, 1100, 4500, 20_000, 150_000]

// Its sizes are in bytes.
type City {
  heap: Heap,
  least: Int,
  limit: Int,
  kept: Kept = Kept.new(),
  needs: List<Int> = [],  // What each allocation that collected has found, at the present size.
  lowerings: Int = 0,     // How many new limits have shrunk the heap.
  too_low: Int = 0,       // How many have been refused.
}

fn City.new(edit rng: random.Rng) -> City {
  least = rng.between(4, if rng.chance(0.5) { 12 } else { 48 })
  limit = least + rng.below(if rng.chance(0.3) { 40 } else { 250 })

  // In a heap this small, the boundary would start at the top.
  heap = Heap.with_boundary(least, if rng.chance(0.3) { 1 } else { least }, limit)
  City { heap, least: least * block, limit: limit * block }
}

fn bytes_of(data_words: Size) -> Int { 4 * words_of(data_words) }

fn City.bounded(self, bytes: Int) -> Int { max(bytes, 256 * kib).clamp(@least, @limit) }

fn City.is_fitting(self, need: Int) -> Bool {
  @bounded(2 * need) <= @heap.size() <= @bounded(3 * need)
}

fn City.add(edit self, data_words: Size) {
  (size, stats, need) = (@heap.size(), @heap.stats, @kept.bytes() + bytes_of(data_words))
  made = some(@heap.allocate_blank(0, 0, data_words)) catch _ { none }
  has_collected = @heap.stats.collections > stats.collections
  if has_collected { @needs.push(need) }

  is_third_lull = @needs.last_items(3).count(found => 4 * found < size) == 3
  if not has_collected or need > @limit {
    expect @heap.size() == size
  } else if 2 * need > size {
    expect @is_fitting(need) and @heap.size() >= size
  } else if size < 256 * kib {
    // Only a heap this small may have had to grow to avoid a refusal.
    expect @heap.size() == size or (@is_fitting(need) and @heap.size() > size)
  } else if is_third_lull {
    expect @is_fitting(need)
  } else {
    expect @heap.size() == size
  }

  @check_counts(size, stats)
  object = made else {
    expect need > @limit or @heap.size() == @limit
    expect 2 * need > @limit or @limit < 256 * kib
    return
  }

  @kept.add(edit @heap, object, data_words)
}

fn City.trim(edit self) {
  (size, stats) = (@heap.size(), @heap.stats)
  @heap.trim()
  expect @heap.size() <= min(size, @bounded(3 * @kept.bytes()))
  expect @heap.size() == size or @is_fitting(@kept.bytes())
  @check_counts(size, stats)
}

fn City.set_limit(edit self, bytes: Int) {
  (size, stats, limit) = (@heap.size(), @heap.stats, bytes - bytes % block)
  offsets = @offsets()
  is_set = {
    @heap.set_limit(bytes)
    true
  } catch _ {
    false
  }

  if is_set { @limit = limit }

  expect @heap.limit() == @limit
  if limit >= size {
    expect is_set and @heap.size() == size and @heap.stats == stats and @offsets() == offsets
  } else if is_set {
    expect @is_fitting(@kept.bytes()) and @heap.stats.live_bytes == @kept.bytes()
    @lowerings += 1
  } else {
    expect @heap.size() == size and (2 * @kept.bytes() > limit or limit < 256 * kib)
    expect every index, offset in @offsets() {
      @kept.objects[index].data_words < 512 or offset == offsets[index]
    }

    @too_low += 1
  }

  @check_counts(size, stats)
}

fn City.offsets(self) -> List<Int> {
  List.filled_by(@kept.objects.size, index => @kept.offset(@heap, index))
}

// It's often close to the live data, where it may or may not be too low.
fn City.pick_limit(self, edit rng: random.Rng) -> Int {
  bytes = match rng.below(4) {
    0 => @kept.bytes() * rng.between(80, 130) / 100
    1 => (2 * @kept.bytes()).round_up(block)
    2 => rng.below(@heap.size() + block)
    else => @least + rng.below(250 * block)
  }

  bytes.clamp(@least, 300 * block)
}

// Takes the size and the statistics from before a call.
fn City.check_counts(edit self, size: Int, stats: markregion.Stats) {
  expect @heap.stats.growths == stats.growths + Int(@heap.size() > size)
  expect @heap.stats.shrinks == stats.shrinks + Int(@heap.size() < size)
  if @heap.size() == size { return }

  @needs.clear()
  for index, object in @kept.objects {
    expect 4 * @kept.offset(@heap, index) + bytes_of(object.data_words) <= @heap.size()
  }
}

// Drops objects at random, until at most this many bytes are live.
fn City.thin_out(edit self, edit rng: random.Rng, bytes: Int) {
  @kept.thin_out(edit @heap, edit rng, bytes / 4)
}

// Asks for several heapfuls of up to three kinds of object, and drops some at random whenever more
// than `most_live` bytes are alive.
fn City.run_hour(edit self, edit rng: random.Rng, most_live: Int) {
  kinds = List.filled_by(3, _ => sizes[rng.below(sizes.size)])
  var left = most_live + rng.below(5 * @heap.size())
  while left > 0 {
    @thin_out(edit rng, most_live)
    most = kinds[rng.below(kinds.size)]
    data_words = rng.between(most / 2, most)
    @add(data_words)
    left -= bytes_of(data_words)
    if rng.chance(0.002) { @heap.collect() }
  }
}

fn run_day(seed: u32) -> markregion.Stats {
  var rng = random.new(seed), city = City.new(edit rng)
  for _ in 0..8 {
    most_live = rng.below(city.limit >> rng.below(5))
    city.thin_out(edit rng, most_live)
    if rng.chance(0.3) { city.trim() }
    city.run_hour(edit rng, most_live)
  }

  city.thin_out(edit rng, 0)
  city.heap.stats
}

test "a heap grows, shrinks and refuses just when it should" (seed: u32) {
  set_time_limit(120s)
  _ = run_day(seed)
}

test "those days do grow and shrink their heaps" {
  days = List.filled_by(20, seed => run_day(u32(seed)))
  expect days.sum(stats => stats.growths) >= 40 and days.sum(stats => stats.shrinks) >= 20
}

fn run_changing_day(seed: u32) -> City {
  var rng = random.new(seed), city = City.new(edit rng)
  for _ in 0..8 {
    most_live = rng.below(city.limit >> rng.below(3))
    city.run_hour(edit rng, most_live)
    if rng.chance(0.5) { city.thin_out(edit rng, rng.below(most_live + 1)) }
    for _ in 0..rng.between(1, 3) { city.set_limit(city.pick_limit(edit rng)) }
    if rng.chance(0.2) { city.trim() }
  }

  city.thin_out(edit rng, 0)
  city
}

test "it keeps to the same rules while its limit changes" (seed: u32) {
  set_time_limit(120s)
  _ = run_changing_day(seed)
}

test "those limits do shrink their heaps, and some are too low" {
  days = List.filled_by(20, seed => run_changing_day(u32(seed)))
  expect days.sum(city => city.lowerings) >= 30 and days.sum(city => city.too_low) >= 20
}
