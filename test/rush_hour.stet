// Grows and shrinks heaps at full size, and checks the memory that the program holds. Each part
// peaks higher than the one before, since the peak can't be reset.

import markregion { Heap }
import ../demo/traffic { City }
import ../fixtures/cars { Chain, make_lane_changes }
import ../fixtures/common { check, kib, mib }
import ./memory { held, peak }

// Keeps the newest car, and every `step`th one before it.
fn thin_out(edit heap: Heap, chain: Chain, step: Int) {
  var next = some(heap.root(chain.newest))
  while next is some(car) {
    for _ in 0..step { next = heap.ref(next else break, 0) }
    heap.set_ref(car, 0, next)
  }
}

// Makes this many lane changes, and returns the heap's size after each that collected.
fn sizes_through(edit heap: Heap, count: Int) -> List<Int> {
  var sizes = List<Int>()
  for _ in 0..count {
    before = heap.stats.collections
    make_lane_changes(edit heap, 1)
    if heap.stats.collections > before { sizes.push(heap.size()) }
  }

  sizes
}

fn run_quiet_day() {
  var heap = Heap.between(mib, 8192 * mib)
  make_lane_changes(edit heap, 10_000_000)
  check(heap.size() == mib and heap.stats.growths + heap.stats.shrinks == 0, "it keeps its size")
  check(peak() < 10 * mib, "the limit takes no memory")
}

fn run_many_villages() {
  var heaps = List.filled_by(50, _ => Heap.between(32 * kib, 8192 * mib))
  for edit heap in heaps { make_lane_changes(edit heap, 10_000) }
  check(peak() < 10 * mib, "a small heap doesn't take a huge page")
}

// The runtime is less willing to give back a list of this size than a longer one.
fn run_town_week() {
  var heap = Heap.between(mib, 24 * mib)
  for _ in 0..7 {
    chain = Chain.new(edit heap, 400_000)
    make_lane_changes(edit heap, 2_000_000)
    check(heap.size() == 24 * mib, "it grows to its limit")
    chain.drop(edit heap)
    heap.trim()
    check(held() < 10 * mib, "what it sheds goes back, every time")
  }

  check(peak() < 34 * mib, "growing holds one copy of the heap")
}

// test/growing_demo.sh checks what the demo prints for the same day.
fn run_traffic() {
  var city = City.new(Heap.between(mib, 8192 * mib), 100_000, 1)
  for _ in 0..200 { city.tick() }
  check(peak() <= 40 * mib, "the demo's traffic takes no more memory than its size calls for")
}

fn run_ebb_and_flow() {
  var heap = Heap.between(mib, 1024 * mib)
  chain = Chain.new(edit heap, 330_000)
  for _ in 0..200 {
    second = Chain.new(edit heap, 90_000)
    make_lane_changes(edit heap, 100_000)
    second.drop(edit heap)
  }

  check(heap.stats.shrinks == 0 and heap.size() <= 40_320_000, "the size settles")
  check(chain.is_whole(heap), "no car is lost")
}

fn run_rush_hour() {
  var heap = Heap.between(mib, 8192 * mib)
  chain = Chain.new(edit heap, 2_000_000)
  make_lane_changes(edit heap, 20_000_000)
  size = heap.size()
  check(128_000_000 <= size <= 192_000_000, "it grows to a fitting size")
  check(heap.stats.collections <= 40, "the heap doesn't thrash")
  check(chain.is_whole(heap), "no car is lost")

  thin_out(edit heap, chain, 20)
  for _ in 0..5 { heap.collect() }
  check(heap.size() == size, "explicit collections leave the size alone")
  sizes = sizes_through(edit heap, 50_000_000)
  Console.print("rush hour: {size >> 20} MiB, peak {peak() >> 20} MiB, now {held() >> 20} MiB")
  check(sizes[..2] == [size, size], "two lulls don't shrink it")
  check(sizes[2..].all(later => 6_400_000 <= later <= 9_600_000), "the third does")
  check(heap.stats.shrinks == 1 and held() < 20 * mib, "it shrinks once, and gives the rest back")
  check(peak() < size * 11 / 10, "resizing holds one copy of the heap")
  check(chain.has_every(heap, 20), "no car that was kept is lost")
}

// Lowers the limit of a heap that has kept every `step`th car of a rush hour.
fn after_lowering(step: Int, limit: Int) -> (Heap, Chain) {
  var heap = Heap.between(mib, 8192 * mib)
  chain = Chain.new(edit heap, 2_000_000)
  make_lane_changes(edit heap, 20_000_000)
  thin_out(edit heap, chain, step)
  size = heap.size()
  heap.set_limit(limit)
  check(heap.stats.shrinks == 1, "a lower limit is one shrink")
  check(peak() < size + 8 * mib + heap.stats.live_bytes, "only the live data is ever held twice")
  (heap, chain)
}

fn run_lower_limit() {
  (heap, chain) = after_lowering(20, 64 * mib)
  check(6_400_000 <= heap.size() <= 9_600_000, "it takes the fitting size at once")
  check(held() < 20 * mib, "what it sheds for a limit goes back")
  check(chain.has_every(heap, 20), "no car that was kept is lost")
}

fn run_tight_limit() {
  var (heap, chain) = after_lowering(4, 32 * mib)
  check(heap.size() == 33_554_432, "it shrinks to its limit at once")
  sizes = sizes_through(edit heap, 20_000_000)
  check(sizes.all(size => size == 33_554_432), "it stays at its limit")
  check(chain.has_every(heap, 4), "no car that was kept is lost")
}

// This is about the most that a trim has to copy.
fn run_early_trim() {
  var heap = Heap.between(mib, 256 * mib)
  chain = Chain.new(edit heap, 5_000_000)
  make_lane_changes(edit heap, 20_000_000)
  thin_out(edit heap, chain, 2)
  heap.trim()
  check(heap.stats.shrinks == 1 and held() < heap.size(), "a trim gives memory back")
  check(peak() < 272 * mib + heap.stats.live_bytes, "only the live data is ever held twice")
  check(chain.has_every(heap, 2), "no car that was kept is lost")
}

// Every fifth car goes, which leaves the blocks too full for ordinary compaction.
fn run_crowded_limit() {
  var heap = Heap.between(mib, 256 * mib)
  var chain = Chain.new(edit heap, 1), passing = Chain.new(edit heap, 1)
  for number in 1..5_000_000 {
    chain.add_car(edit heap)
    if number % 4 == 0 { passing.add_car(edit heap) }
  }

  make_lane_changes(edit heap, 20_000_000)
  passing.drop(edit heap)
  heap.set_limit(224 * mib)
  check(heap.size() == 224 * mib and held() < heap.size(), "a crowded heap gives memory back")
  check(peak() < 272 * mib + heap.stats.live_bytes, "the holes between cars aren't held twice")
  check(chain.is_whole(heap), "no car is lost")
}

fn main() {
  run_quiet_day()
  run_many_villages()
  run_town_week()
  run_traffic()
  run_ebb_and_flow()
  run_rush_hour()
  run_lower_limit()
  run_tight_limit()
  run_early_trim()
  run_crowded_limit()
}
