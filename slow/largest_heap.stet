// Grows a heap from 32 KiB until it refuses at 8 GiB, and trims it twice. Then it does so again,
// and lowers its limit instead. It needs about 12 GiB of memory.

import markregion { Heap, Root }
import ../fixtures/common { check }

// Every third link is large. Each word of a link holds its number.
fn data_words(number: Int) -> Size {
  if number % 3 == 0 { 2000 } else { 300 }
}

// Checks that the chain has every `step`th link, and then keeps one in `one_in` of those.
fn thin_out(edit heap: Heap, chain: Root, links: Int, step: Int, one_in: Int) {
  var kept = heap.root(chain), next = some(kept)
  for back in 0..links by step {
    (link, number) = (next else panic("a link was lost"), links - 1 - back)
    check(heap.data(link) == List.filled(data_words(number), u32(number)), "a link keeps its data")
    next = heap.ref(link, 0)
    if back % (step * one_in) != 0 { continue }

    heap.set_ref(kept, 0, link)
    heap.set_ref(link, 0, none)
    kept = link
  }
}

// Returns the chain, and how many links it has.
fn fill(edit heap: Heap) -> (Root, Int) {
  var links = 1
  chain = heap.add_root(heap.allocate_blank(0, 1, data_words(0)))
  loop {
    data = List.filled(data_words(links), u32(links))
    link = heap.allocate(0, [heap.root(chain)], data) catch _ { break }
    heap.set_root(chain, link)
    links += 1
  }

  Console.print("refused at {heap.size() >> 20} MiB: {heap.stats}")
  check(heap.size() == 8 << 30 and heap.stats.live_bytes > 4 << 30, "it only refuses at its limit")
  (chain, links)
}

fn run_trims() {
  var heap = Heap.between(32 << 10, 8 << 30)
  (chain, links) = fill(edit heap)
  for (step, one_in) in [(1, 5), (5, 1000)] {
    thin_out(edit heap, chain, links, step, one_in)
    start = Clock.monotonic()
    heap.trim()
    Console.print("trimmed to {heap.size() >> 20} MiB in {Clock.monotonic() - start}")
    check(2 * heap.stats.live_bytes <= heap.size() <= 3 * heap.stats.live_bytes, "the size fits")
  }

  thin_out(edit heap, chain, links, 5000, 1)
}

fn run_limits() {
  var heap = Heap.new(32 << 10)
  heap.set_limit(8 << 30)
  (chain, links) = fill(edit heap)
  is_refused = {
    heap.set_limit(4 << 30)
    false
  } catch _ {
    true
  }

  check(is_refused and heap.limit() == 8 << 30, "a limit that's too low is refused")

  thin_out(edit heap, chain, links, 1, 2)
  start = Clock.monotonic()
  heap.set_limit(4200 << 20)
  Console.print("lowered to {heap.size() >> 20} MiB in {Clock.monotonic() - start}: {heap.stats}")
  check(heap.size() == 4200 << 20, "it shrinks to a limit that it nearly fills")
  thin_out(edit heap, chain, links, 2, 1)
}

fn main() {
  run_trims()
  run_limits()
}
