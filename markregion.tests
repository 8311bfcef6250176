import random
import sim
import tasks

const kib = 1024

// A link with 30 data words takes 128 bytes, as each piece of `churn`'s garbage does.
const links_per_block = 64

test "an object holds what it was made with" {
  var heap = Heap.new(64 * kib)
  route = heap.allocate(1, [], [10, 20, 30])
  car = heap.allocate(2, [none, route], [7])
  expect heap.tag(car) == 2 and heap.ref_count(car) == 2 and heap.data(car) == [7]
  expect heap.ref(car, 0) is none
  expect heap.ref(car, 1) is some(found)
    and heap.tag(found) == 1
    and heap.data(found) == [10, 20, 30]
}

test "a blank object can be filled in" {
  var heap = Heap.new(64 * kib)
  car = heap.allocate_blank(2, 2, 2)
  heap.set_ref(car, 1, car)
  heap.data(car)[0] += 5
  expect heap.data(car) == [5, 0] and heap.ref(car, 0) is none and heap.ref(car, 1) == car
}

test "an object of any shape has all its references and data, through a root or a reference" {
  (ref_count, data_count) = (each(1, 511, 512, 2000), each(0, 510, 8190, 8191))
  var heap = Heap.new(128 * kib)
  object = heap.add_root(heap.allocate_blank(7, ref_count, data_count))
  heap.set_ref(heap.root(object), ref_count - 1, heap.root(object))
  heap.data(heap.root(object)).fill(5)
  found = heap.ref(heap.root(object), ref_count - 1) else panic("it refers to itself")
  expect heap.ref_count(found) == ref_count and heap.data(found) == List.filled(data_count, u32(5))
  expect every index in 0..ref_count { (heap.ref(found, index) is none) == (index < ref_count - 1) }
  expect heap.tag(found) == 7 and heap.offset(found) == heap.offset(heap.root(object))
}

test "an index outside a wide object panics" {
  sim.allow_panics(1)
  (index, is_from_root) = (each(-1, 600, 1 << 32, Int.min_value()), each(false, true))
  expect tasks.isolated(() => {
    var heap = Heap.new(64 * kib)
    fresh = heap.allocate_blank(0, 600, 9)
    root = heap.add_root(fresh)
    _ = heap.ref(if is_from_root { heap.root(root) } else { fresh }, index)
  }) fails tasks.StopReport { .. }
}

type Misuse = read_data | read_ref | store_into | store | allocate_with | index_below | index_above

test "an expired Ref, or an index outside the object, panics" {
  misuse = each(Misuse.all)
  sim.allow_panics(1)
  expect tasks.isolated(() => {
    var heap = Heap.new(64 * kib)
    expired = heap.allocate(0, [none], [1])
    current = heap.allocate(0, [none], [2])
    match misuse {
      :read_data => _ = heap.data(expired)
      :read_ref => _ = heap.ref(expired, 0)
      :store_into => heap.set_ref(expired, 0, current)
      :store => heap.set_ref(current, 0, expired)
      :allocate_with => _ = heap.allocate(0, [expired], [])
      :index_below => heap.set_ref(current, -1, none)
      :index_above => heap.set_ref(current, 1, none)
    }
  }) fails tasks.StopReport { .. }
}

test "a reference beyond the filled part of the array panics, and isn't taken for none" {
  sim.allow_panics(1)
  is_beyond = each(false, true)
  has_stopped = tasks.isolated(() => {
    var heap = Heap.new(1 << 30)
    car = heap.allocate(0, [none], [])
    end = heap.space.extent * block_words
    heap.words[heap.slot(car, 0)] = u32(if is_beyond { end } else { end - 1 })
    expect heap.ref(car, 0) is not none
    false
  }) catch _ {
    true
  }

  expect has_stopped == is_beyond
}

// Allocates about this many bytes that nothing refers to.
fn Heap.churn(edit self, bytes: Int) {
  for _ in 0..bytes / 128 { _ = @allocate(0, [], [u32(0xdead_beef); 31]) }
}

// Adds a link to the front of the chain that `head` holds.
fn Heap.push_link(edit self, head: Root, data: [u32]) {
  @set_root(head, @allocate(0, [@root(head)], data))
}

// The first data word of each link, from the front.
fn Heap.chain(self, head: Root) -> List<u32> {
  var values = List<u32>(), link = @root(head)
  loop {
    values.push(@data(link)[0])
    link = @ref(link, 0) else return values
  }
}

test "a rooted object outlasts many heapfuls of garbage" {
  var heap = Heap.new(64 * kib)
  route = heap.allocate(1, [], [10, 20, 30])
  bus = heap.add_root(heap.allocate(2, [route], [7]))
  heap.churn(1000 * kib)
  expect heap.stats.collections >= 15
  expect heap.stats.live_objects == 2 and heap.stats.live_bytes == 28
  expect heap.ref(heap.root(bus), 0) is some(found) and heap.data(found) == [10, 20, 30]
}

test "a cycle is freed once its root is removed" {
  var heap = Heap.new(64 * kib)
  first = heap.add_root(heap.allocate(0, [none], []))
  second = heap.allocate(0, [heap.root(first)], [])
  heap.set_ref(heap.root(first), 0, second)
  heap.collect()
  expect heap.stats.live_objects == 2 and not heap.is_current(second)
  heap.remove_root(first)
  heap.collect()
  expect heap.stats.live_objects == 0
}

test "the objects that are passed to allocate survive the collection that it causes" {
  var heap = Heap.new(32 * kib), car = heap.allocate(0, [none], [0])
  while heap.stats.collections < 5 {
    heap.set_ref(car, 0, none)
    number = heap.data(car)[0]
    car = heap.allocate(0, [car], [number + 1])
    expect heap.ref(car, 0) is some(previous) and heap.data(previous) == [number]
  }

  expect heap.stats.live_objects == 1
}

test "a full heap refuses, keeps everything, and works again once something is dropped" {
  var heap = Heap.new(64 * kib), links: u32 = 1
  head = heap.add_root(heap.allocate(0, [none], [0]))
  loop {
    heap.push_link(head, [links; 6]) catch _ { break }
    links += 1
  }

  expect heap.push_link(head, [0; 6]) fails OutOfMemory { ref_count: 1, data_count: 6 }
  expect heap.stats.live_bytes > 47 * kib
  expect heap.chain(head) == List.filled_by(links, index => links - 1 - u32(index))
  heap.set_ref(heap.root(head), 0, none)
  heap.churn(200 * kib)
  expect heap.chain(head) == [links - 1]
}

test "a large object keeps the small ones that it refers to, and is freed with them" {
  var heap = Heap.new(128 * kib)
  fleet = heap.add_root(heap.allocate_blank(1, 3000, 2000))
  for index in 0..3000 {
    car = heap.allocate(2, [], [u32(index)])
    heap.set_ref(heap.root(fleet), index, car)
  }

  heap.churn(500 * kib)
  expect heap.stats.live_bytes == 4 * (5003 + 3000 * 2)
  expect every index in 0..3000 {
    heap.ref(heap.root(fleet), index) is some(car) and heap.data(car) == [u32(index)]
  }

  heap.remove_root(fleet)
  blank = heap.allocate_blank(1, 0, 25_000)
  expect heap.data(blank).all(word => word == 0)
}

test "an object that's larger than the heap is refused" {
  var heap = Heap.new(64 * kib)
  car = heap.add_root(heap.allocate(0, [], [7]))
  count = each(16 * kib, 1 << 32, 1 << 56)
  expect heap.allocate_blank(0, count, count) fails OutOfMemory { .. }
  expect heap.data(heap.root(car)) == [7]
}

test "after a move, every reference and root leads to the one copy" {
  var heap = Heap.new(64 * kib)
  route = heap.add_root(heap.allocate(1, [none], [10]))
  same_route = heap.add_root(heap.root(route))
  heap.set_ref(heap.root(route), 0, heap.root(route))
  bus = heap.add_root(heap.allocate(2, [heap.root(route), heap.root(route)], []))
  fleet = heap.add_root(heap.allocate_blank(3, 600, 0))
  heap.set_ref(heap.root(fleet), 599, heap.root(route))
  (route_was, fleet_was) = (heap.offset(heap.root(route)), heap.offset(heap.root(fleet)))

  // The first collection finds that the block is sparse, and the second evacuates it.
  heap.collect()
  heap.collect()
  moved = heap.root(route)
  expect heap.offset(moved) != route_was and heap.offset(heap.root(fleet)) == fleet_was
  expect heap.stats.evacuated == 2 and heap.data(moved) == [10]
  expect heap.root(same_route) == moved and heap.ref(moved, 0) == moved
  expect heap.ref(heap.root(bus), 0) == moved and heap.ref(heap.root(bus), 1) == moved
  expect heap.ref(heap.root(fleet), 599) == moved
}

test "packing counts each object that it moves, once" {
  var heap = Heap.with_boundary(8, 4)
  routes = List.filled_by(3, number => heap.add_root(heap.allocate(1, [], [u32(number); 997])))
  car = heap.add_root(heap.allocate(2, [heap.root(routes[2]), heap.root(routes[2])], [7]))
  heap.set_root(routes[1], heap.root(routes[0]))

  // The first route stays, the last takes the place of the second, and the car goes to the top.
  pack(edit heap)
  expect routes.map(route => heap.offset(heap.root(route))) == [0, 0, 1000]
  expect heap.offset(heap.root(car)) / block_words == 7 and heap.stats.evacuated == 2
  expect heap.ref(heap.root(car), 1) == heap.root(routes[2])
  expect heap.data(heap.root(routes[2])) == [u32(2); 997]
  heap.pack(:free_in_middle)
  expect heap.stats.evacuated == 2 and heap.stats.live_objects == 3
}

test "an evacuation that runs out of room at any point leaves the heap whole" {
  var heap = Heap.new(96 * kib)
  head = heap.add_root(heap.allocate(0, [none, none], [0]))

  // Each link also has a reference back from the one before, to cross between moved and unmoved.
  for number in 1..1000 {
    link = heap.allocate(0, [heap.root(head), none], [u32(number); 7])
    heap.set_ref(heap.root(head), 1, link)
    heap.set_root(head, link)
  }

  destinations = each(0..5)
  keep_free = heap.space.free_blocks - destinations
  heap.collect_by(Plan { blocks: [7, 8, 9, 10, 11], keep_free })
  expect heap.stats.evacuated == destinations * (2048 / 10) + Int(destinations > 0)
  expect heap.stats.stranded == 1000 - heap.stats.evacuated

  for _ in 0..2 {
    expect heap.chain(head) == List.filled_by(1000, index => u32(999 - index))
    var link = heap.root(head)
    while heap.ref(link, 0) is some(next) {
      expect heap.ref(next, 1) == link
      link = next
    }

    heap.churn(200 * kib)
  }
}

test "the array grows far enough for an evacuation that takes more blocks than it empties" {
  var heap = Heap.with_boundary(64, 1)
  fleet = heap.add_root(heap.allocate_blank(0, 600, 0))

  // One car and four routes fill a block exactly, but the routes are moved first.
  for block in 0..8 {
    for place in [32 + block, 4 * block, 4 * block + 1, 4 * block + 2, 4 * block + 3] {
      object = heap.allocate(0, [], [u32(place); 499][..if place < 32 { 499 } else { 47 }])
      heap.set_ref(heap.root(fleet), place, object)
    }
  }

  expect heap.space.extent == 1 + 8
  evacuate(edit heap, 64, _ => true)
  expect heap.space.extent == 1 + 8 + 9 and heap.stats.evacuated == 40
  expect every place in 0..40 {
    heap.ref(heap.root(fleet), place) is some(object) and heap.data(object)[0] == place
  }
}

test "a heap with a survivor in every 128 bytes makes room again" {
  var heap = Heap.new(256 * kib), links: u32 = 1
  head = heap.add_root(heap.allocate(0, [none], [0]))
  while heap.stats.collections == 0 {
    heap.push_link(head, [links])
    links += 1
    _ = heap.allocate_blank(0, 0, 28)
  }

  // One collection and a few compactions have made room for all of this.
  collections = heap.stats.collections
  heap.churn(100 * kib)
  expect heap.stats.collections == collections and collections <= 4
  expect heap.chain(head) == List.filled_by(links, index => links - 1 - u32(index))
}

table Sizes | max_data: Size {
  tiny      | 3
  medium    | 60
  any_small | 511
}

test "a small object is only refused once the blocks are over three quarters full" (
  seed: u32,
  kept: Sizes,
  garbage: Sizes,
) {
  set_time_limit(120s)
  var heap = Heap.new(80 * kib), rng = random.new(seed), roots = List<Root>()
  loop {
    is_kept = rng.chance(0.3)
    size = rng.between(0, if is_kept { kept.max_data } else { garbage.max_data })
    object = heap.allocate_blank(0, 0, size) catch _ { break }
    if is_kept { roots.push(heap.add_root(object)) }
    if not roots.is_empty() and rng.chance(0.1) {
      heap.remove_root(roots.swap_remove(rng.below(roots.size)))
    }
  }

  // Two of the heap's ten blocks are its reserve.
  expect 4 * roots.sum(root => 1 + heap.data(heap.root(root)).size) > (80 - 16) * kib * 3 / 4
}

// Fills a heap of 64 blocks with a chain that has every other block to itself.
fn heap_with_alternate_blocks() -> (Heap, Root) {
  var heap = Heap.new(512 * kib)
  head = heap.add_root(heap.allocate(0, [none], [u32(0); 30]))
  for link in 1..62 * links_per_block {
    if link / links_per_block % 2 == 0 {
      heap.push_link(head, [u32(link); 30])
    } else {
      heap.churn(128)
    }
  }

  (heap, head)
}

test "full blocks are moved out of the way of a large object" {
  var (heap, head) = heap_with_alternate_blocks()
  chain = heap.chain(head)
  _ = heap.allocate_blank(0, 0, each(2, 10, 30) * 2048)
  expect heap.chain(head) == chain
}

test "scattered free blocks don't make every large object cost a collection" {
  var (heap, head) = heap_with_alternate_blocks()
  chain = heap.chain(head)
  for _ in 0..100 { _ = heap.allocate_blank(0, 0, 2 * 2048) }
  expect heap.stats.collections <= 10 and heap.chain(head) == chain
}

test "a large object that ends with its block takes nothing of the next" {
  var heap = Heap.new(32 * kib)
  first = heap.add_root(heap.allocate(0, [], [u32(1); 2045]))
  heap.collect()
  expect heap.space.blocks.map(block => block.kind) == [:large, :free, :free, :free]
  expect heap.space.used == List.filled_by(32, group => if group < 8 { lines.all_lines } else { 0 })
  _ = heap.allocate(0, [], [u32(2); 2045])
  expect heap.data(heap.root(first)).all(word => word == 1)
}

// Fills some of a heap's 64 blocks with a chain that has a quarter of every 128 bytes.
fn heap_with_sparse_blocks(blocks: Int) -> (Heap, Root) {
  var heap = Heap.new(512 * kib)
  head = heap.add_root(heap.allocate(0, [none], [u32(0); 30]))
  for link in 1..blocks * links_per_block {
    heap.push_link(head, [u32(link); 6])
    _ = heap.allocate_blank(0, 0, 23)
  }

  (heap, head)
}

test "compaction wins back most of the room, and not just enough for one object" {
  var (heap, _) = heap_with_sparse_blocks(62)
  heap.churn(128)
  collections = heap.stats.collections
  heap.churn(180 * kib)
  expect heap.stats.collections == collections
}

test "a large object can have nearly all the room that was between small ones" {
  (blocks, wanted) = each((62, 44), (20, 55))
  var (heap, head) = heap_with_sparse_blocks(blocks)
  chain = heap.chain(head)
  _ = heap.allocate_blank(0, 0, wanted * 2048)
  expect heap.chain(head) == chain
}

test "one full block doesn't stand in the way of a large object" {
  var heap = Heap.new(512 * kib)
  heap.churn(160 * kib)
  head = heap.add_root(heap.allocate(0, [none], [u32(0); 30]))
  for link in 1..links_per_block { heap.push_link(head, [u32(link); 30]) }
  chain = heap.chain(head)
  _ = heap.allocate_blank(0, 0, 60 * 2048)
  expect heap.chain(head) == chain
}

test "a roomy heap only fills as much of its array as it uses" {
  var heap = Heap.new(1 << 30)
  head = heap.add_root(heap.allocate(0, [none], [0]))
  for number in 1..1000 { heap.push_link(head, [u32(number); 30]) }
  expect heap.allocate_blank(0, 0, 1 << 40) fails OutOfMemory { .. }
  _ = heap.allocate_blank(0, 0, 1 << 20)
  expect heap.words.size * word_bytes < 16 << 20
  expect heap.chain(head) == List.filled_by(1000, index => u32(999 - index))
}

test "an object that only the spare blocks would make room for doesn't fill the array" {
  var heap = Heap.new(64 << 20)
  _ = heap.add_root(heap.allocate(0, [], [7]))
  expect heap.allocate_blank(0, 0, (63 << 20) / word_bytes) fails OutOfMemory { .. }
  expect heap.words.size * word_bytes < 4 << 20
}

test "a size that even an empty heap refuses takes no more of the array" {
  (blocks, wanted, extra) = (each(8, 96), each(0..6), each(-1, 0, 1))
  data_count = (blocks - wanted) * block_words - 3 + extra
  var empty = Heap.with_boundary(blocks, 1), heap = Heap.with_boundary(blocks, 1)
  _ = empty.allocate_blank(0, 0, data_count) catch _ {
    _ = heap.add_root(heap.allocate(0, [], [7]))
    filled = heap.words.size
    expect heap.allocate_blank(0, 0, data_count) fails OutOfMemory { .. }

    // The collection may evacuate the one small block.
    expect heap.words.size <= filled + 2 * block_words
    return
  }

  expect data_count + 3 <= (blocks - empty.space.reserve) * block_words
}

test "large objects stay together at the bottom, however they're mixed with small ones" {
  var heap = Heap.new(32 << 20), tables = List<Root>()
  head = heap.add_root(heap.allocate(0, [none], [0]))
  for number in 1..=100 {
    tables.push(heap.add_root(heap.allocate(0, [], List.filled(25_000, u32(number)))))
    heap.push_link(head, [u32(number); 500])
  }

  expect every index in 0..100 {
    heap.data(heap.root(tables[index])) == List.filled(25_000, u32(index + 1))
  }

  _ = heap.allocate_blank(0, 0, (20 << 20) / word_bytes)
  expect heap.chain(head) == List.filled_by(101, index => u32(100 - index))
  expect heap.stats.collections <= 10
}

test "an object is directly followed by the one that was made just before it" {
  var heap = Heap.new(64 * kib)
  car = heap.allocate(2, [heap.allocate(1, [], [10, 20, 30])], [7])
  expect heap.ref(car, 0) is some(route) and heap.offset(route) == heap.offset(car) + 3
}

test "an object and its neighbor are still together after they've been evacuated" {
  var heap = Heap.new(256 * kib)
  fleet = heap.add_root(heap.allocate_blank(0, 100, 0))
  for place in 0..100 {
    car = heap.allocate(2, [heap.allocate(1, [], [10, 20, 30])], [7])
    heap.set_ref(heap.root(fleet), place, car)
  }

  heap.collect()
  heap.collect()
  expect heap.stats.evacuated == 201
  expect every place in 0..100 {
    heap.ref(heap.root(fleet), place) is some(car)
      and heap.ref(car, 0) is some(route)
      and heap.offset(route) == heap.offset(car) + 3
  }
}

test "thousands of roots keep all that they lead to" {
  var heap = Heap.new(256 * kib)
  cars = List.filled_by(3000, number => {
    heap.add_root(heap.allocate(2, [heap.allocate(1, [], [u32(number)])], []))
  })

  heap.churn(1000 * kib)
  expect heap.stats.live_objects == 6000
  expect every number in 0..3000 {
    heap.ref(heap.root(cars[number]), 0) is some(route) and heap.data(route) == [u32(number)]
  }
}

test "a removed root's place is used again" {
  var heap = Heap.new(64 * kib)
  car = heap.allocate(0, [], [])
  for _ in 0..100 { heap.remove_root(heap.add_root(car)) }
  expect roots_to_trace(heap) == 1
}

test "a refused allocation doesn't keep the objects that it was given" {
  var heap = Heap.new(64 * kib)
  car = heap.allocate(0, [], [])
  expect heap.allocate(0, [car], List.filled(64 * kib, u32(0))) fails OutOfMemory { .. }
  heap.collect()
  expect heap.stats.live_objects == 0
}

test "a refusal says what was asked for" {
  expect "{OutOfMemory { ref_count: 2, data_count: 9 }}"
    == "the heap has no room for an object of 2 references and 9 data words"
}

// Their claims only cover calls that return, so this shows that some do.
test "the callers that the rules are proved on run to their ends" {
  expect bus_keeps_its_route(64 * kib, [4, 8, 15], each(0, 600, 1 << 20))
  var heap = Heap.new(64 * kib)
  car = heap.allocate(2, [heap.allocate(1, [], [10, 20])], [7])
  expect heap.ref(car, 0) is some(route) and write_is_private(edit heap, car, route, 0, 99)
}

test "packing makes room for exactly the objects that it's tried for" {
  (routes, extra) = (each(1..8), each(0, 1))
  var heap = Heap.new(256 * kib), kept = List<Root>()
  car = heap.add_root(heap.allocate(2, [], [7]))
  for _ in 0..routes {
    _ = heap.allocate_blank(0, 0, 7000)
    kept.push(heap.add_root(heap.allocate_blank(1, 0, 510 + 2 * routes)))
  }

  // Of the 32 blocks, two are spare and the car has one.
  left = 29 * block_words - routes * (513 + 2 * routes).round_up(lines.line_words)
  offset = heap.offset(heap.root(kept[0]))
  _ = heap.allocate_blank(0, 0, left - 3 + extra) catch _ {
    expect extra == 1 and heap.offset(heap.root(kept[0])) == offset
    return
  }

  expect extra == 0 and heap.data(heap.root(car)) == [7]
}

test "sparse blocks that an earlier remedy left are compacted before the heap is packed" {
  var (heap, head) = heap_with_sparse_blocks(62)
  chain = heap.chain(head)
  heap.collect()
  expect not policy.fits_once_packed(heap.space, 40 * block_words)
  expect heap.pack_for(40 * block_words) and heap.take_room(40 * block_words) is not none
  expect heap.chain(head) == chain
}
