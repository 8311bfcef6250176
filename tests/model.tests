// Runs the same steps on a heap and on a plain graph that never frees or moves anything.

import random
import ../markregion { Heap, Ref, Root }

// A number in a step picks one of the roots, or one of an object's references or data words.
type Step =
  | allocate(ObjectSize, u8, List<u8>)  // The size, the tag, and the roots that it refers to.
  | allocate_blank(ObjectSize, u8)
  | allocate_table(ObjectSize, TableSize, u8?)  // It refers to the roots from this one on, if any.
  | link(u8, u8, u8)
  | unlink(u8, u8)
  | write(u8, u8, u32)
  | root_target(u8, u8)
  | repoint_root(u8, u8)
  | remove_root(u8)
  | garbage(u8)
  | collect
  // A mask that picks the blocks, and how many free ones they may go to.
  | evacuate(u8, Destinations)
  | pack
  | trim

type Destinations = Int where 0 <= it <= 2

table ObjectSize | data_words: Size {
  empty          | 0
  tiny           | 3
  short          | 22
  medium         | 40
  long           | 170
  nearly_large   | 510  // It's large if it has two references.
  over_a_block   | 2100
  nearly_wide    | 8190
  wide           | 8191
}

table TableSize | ref_count: Size {
  short         | 2
  nearly_wide   | 511
  wide          | 512
  over_a_block  | 2100
}

data Node { tag: u8, refs: List<Int?>, data: List<u32> }

type Pair {
  heap: Heap,
  roots: List<Root> = [],
  nodes: List<Node> = [],
  root_nodes: List<Int> = [],  // The node that each of `roots` should lead to.
  refusals: Int = 0,
  cut_short: Int = 0,  // How many evacuations moved some objects, and had no room for others.
}

fn Pair.run(edit self, step: Step) {
  collections = @heap.stats.collections
  @apply(step) catch _ { @refusals += 1 }
  if @heap.stats.collections > collections { _ = @compare() }
}

fn Pair.apply(edit self, step: Step) {
  if @roots.is_empty() {
    @add_node(@heap.allocate(0, [none], []), Node { tag: 0, refs: [none], data: [] })
  }

  match step {
    :allocate(size, tag, picks) => {
      data = List.filled_by(size.data_words, index => u32(@nodes.size * 1000 + index))
      refs: List<Ref?> = picks.map(pick => some(@object(pick)))
      node = Node { tag, refs: picks.map(pick => some(@node(pick))), data }
      @add_node(@heap.allocate(tag, refs, data), node)
    }
    :allocate_blank(size, ref_count) => {
      refs = List<Int?>.filled(ref_count, none)
      node = Node { tag: 9, refs, data: List.filled(size.data_words, u32(0)) }
      @add_node(@heap.allocate_blank(9, ref_count, size.data_words), node)
    }
    :allocate_table(size, table, first) => {
      (ref_count, data_count) = (table.ref_count, size.data_words)
      refs = List<Int?>.filled(ref_count, none)
      var node = Node { tag: 8, refs, data: List.filled(data_count, u32(0)) }
      from = first else return @add_node(@heap.allocate_blank(8, ref_count, data_count), node)

      picks = List.filled_by(ref_count, index => u8.wrap(index + from))
      node.refs = picks.map(pick => some(@node(pick)))
      node.data = List.filled_by(data_count, index => u32(@nodes.size * 1000 + index))
      @add_node(@heap.allocate(8, picks.map(pick => some(@object(pick))), node.data), node)
    }
    :link(from, pick, to) => if @slot(from, pick) is some(slot) {
      @heap.set_ref(@object(from), slot, @object(to))
      @nodes[@node(from)].refs[slot] = @node(to)
    }
    :unlink(from, pick) => if @slot(from, pick) is some(slot) {
      @heap.set_ref(@object(from), slot, none)
      @nodes[@node(from)].refs[slot] = none
    }
    :write(to, pick, word) => {
      count = @nodes[@node(to)].data.size
      if count == 0 { return }
      @heap.data(@object(to))[near_an_end(pick, count)] = word
      @nodes[@node(to)].data[near_an_end(pick, count)] = word
    }
    :root_target(from, pick) => {
      slot = @slot(from, pick) else return
      node = @nodes[@node(from)].refs[slot] else return
      @add_root(@heap.ref(@object(from), slot) else panic("a reference was lost"), node)
    }
    :repoint_root(root, to) => {
      @heap.set_root(@roots[@index(root)], @object(to))
      @root_nodes[@index(root)] = @node(to)
    }
    :remove_root(root) => {
      index = @index(root)
      @heap.remove_root(@roots.swap_remove(index))
      @root_nodes.swap_remove(index)
    }
    :garbage(count) => for _ in 0..count { _ = @heap.allocate(0, [], [u32(0xdead_beef); 19]) }
    :collect => {
      @heap.collect()
      expect @compare() == @heap.stats.live_objects
    }
    :evacuate(mask, destinations) => {
      before = @heap.stats
      markregion.evacuate(edit @heap, destinations, block => ((mask >> (block % 8)) & 1) == 1)
      after = @heap.stats
      expect @compare() == after.live_objects
      if after.evacuated > before.evacuated and after.stranded > before.stranded { @cut_short += 1 }
    }
    :trim => {
      @heap.trim()
      expect @compare() == @heap.stats.live_objects
    }
    :pack => {
      markregion.pack(edit @heap)
      expect @compare() == @heap.stats.live_objects
    }
  }
}

fn Pair.index(self, pick: u8) -> Int { Int(pick) % @roots.size }
fn Pair.object(self, pick: u8) -> Ref { @heap.root(@roots[@index(pick)]) }
fn Pair.node(self, pick: u8) -> Int { @root_nodes[@index(pick)] }

fn Pair.slot(self, root: u8, pick: u8) -> Int? {
  count = @nodes[@node(root)].refs.size
  if count == 0 { none } else { near_an_end(pick, count) }
}

// Half of the picks count from the end, so that they reach the last items of a wide object too.
fn near_an_end(pick: u8, count: Int) -> Int {
  if pick < 128 { Int(pick) % count } else { count - 1 - Int(pick - 128) % count }
}

fn Pair.add_node(edit self, object: Ref, take node: Node) {
  @nodes.push(node)
  @add_root(object, @nodes.size - 1)
}

fn Pair.add_root(edit self, object: Ref, node: Int) {
  @roots.push(@heap.add_root(object))
  @root_nodes.push(node)
}

// Walks both graphs together, and returns how many objects are reachable.
fn Pair.compare(self) -> Int {
  var offsets = Map<Int, Int>(), extents = List<(Int, Int)>()
  var pending = List.filled_by(@roots.size, at => (@heap.root(@roots[at]), @root_nodes[at]))
  while pending.pop() is some((object, id)) {
    offset = @heap.offset(object)
    if offsets.get(id) is some(first_seen) {
      expect offset == first_seen  // Every reference leads to the same copy.
      continue
    }

    offsets[id] = offset
    node = @nodes[id]
    expect @heap.tag(object) == node.tag and @heap.ref_count(object) == node.refs.size
    expect @heap.data(object) == node.data
    extents.push((offset, offset + 1 + node.refs.size + node.data.size))
    for slot, expected in node.refs {
      found = @heap.ref(object, slot)
      expect (found is none) == (expected is none)
      if found is some(target) and expected is some(target_id) { pending.push((target, target_id)) }
    }
  }

  extents.sort()
  expect every at in 1..extents.size { extents[at - 1].1 <= extents[at].0 }
  expect every extent in extents { 4 * extent.1 <= @heap.size() }
  offsets.size
}

test "the heap agrees with a plain graph" (steps: List<Step>) {
  set_time_limit(120s)

  // Only the larger heap has room for an object of over 8,190 data words.
  var pair = Pair { heap: Heap.new(each(32, 128) << 10) }
  for step in steps { pair.run(step) }
  pair.run(:collect)
}

fn random_byte(edit rng: random.Rng) -> u8 { u8(rng.below(256)) }

fn random_step(edit rng: random.Rng, is_growing: Bool) -> Step {
  (a, b, c) = (random_byte(edit rng), random_byte(edit rng), random_byte(edit rng))
  size =
    ObjectSize.all[rng.weighted([10.0, 200.0, 30.0, 20.0, 5.0, 2.0, 0.3]) else panic("no weights")]
  if not is_growing and rng.chance(0.4) { return :remove_root(a) }
  match rng.below(100) {
    0..=34 => :allocate(size, a, rng.bytes(rng.below(3)))
    35..=39 => :allocate_blank(size, a / 8)
    40..=49 => :link(a, b, c)
    50..=54 => :unlink(a, b)
    55..=59 => :write(a, b, u32.wrap(rng.next()))
    60..=62 => :root_target(a, b)
    63..=65 => :repoint_root(a, b)
    66..=84 => :remove_root(a)
    85..=98 => :garbage(a / 16)
    else => if a < 64 { :collect } else { :garbage(a) }
  }
}

// Generated lists of steps are short, and seldom fill a heap.
test "they agree through a long run that fills the heap and empties it again" (seed: u32) {
  set_time_limit(120s)
  fill_and_empty(Heap.new(each(40, 96) << 10), seed)
}

test "they agree while the boundary rises and the array grows" (seed: u32) {
  set_time_limit(120s)
  fill_and_empty(Heap.with_boundary(12, 1), seed)
}

fn fill_and_empty(take heap: Heap, seed: u32) {
  var pair = Pair { heap }, rng = random.new(seed)
  while pair.refusals < 10 { pair.run(random_step(edit rng, true)) }
  while pair.roots.size > 5 { pair.run(random_step(edit rng, false)) }
  for _ in 0..300 { pair.run(random_step(edit rng, true)) }
  pair.run(:collect)
}

test "they agree after evacuations that run out of room midway" (seed: u32) {
  set_time_limit(120s)
  var pair = Pair { heap: Heap.with_boundary(12, each(1, 12)) }, rng = random.new(seed)

  // The run goes on until it has been there several times, and fails if it never gets there.
  for _ in 0..100 {
    for _ in 0..100 { pair.run(random_step(edit rng, pair.roots.size < 250)) }
    pair.run(:evacuate(random_byte(edit rng) | random_byte(edit rng), rng.below(3)))
    if pair.cut_short == 3 { break }
  }

  expect pair.cut_short == 3
  pair.run(:collect)
}

// Whether a rooted object has a reference to a small one, beyond those that a header can count.
fn Pair.has_wide_link(self) -> Bool {
  @root_nodes.any(id => {
    refs = @nodes[id].refs
    refs[min(511, refs.size)..].any(ref => ref is some(target) and @nodes[target].data.size < 500)
  })
}

test "they agree while the objects that wide ones refer to are moved" (seed: u8) {
  set_time_limit(120s)
  var pair = Pair { heap: Heap.with_boundary(32, each(1, 32)) }, rng = random.new(seed)
  var moves_under_wide = 0
  for round in 0..6 {
    for _ in 0..40 { pair.run(random_step(edit rng, true)) }
    size = [ObjectSize.wide, :tiny, :nearly_wide][round % 3]
    table = TableSize.all[(round + seed) % TableSize.all.size]
    pair.run(
      :allocate_table(size, table, if rng.chance(0.3) { none } else { random_byte(edit rng) })
    )

    // The new object has the last root.
    last = u8(pair.roots.size - 1)
    pair.run(:link(last, 128, random_byte(edit rng)))
    pair.run(:write(last, 128, 0xffff_ffff))
    evacuated = pair.heap.stats.evacuated
    pair.run(:evacuate(255, 1))
    if pair.heap.stats.evacuated > evacuated and pair.has_wide_link() { moves_under_wide += 1 }
  }

  expect moves_under_wide > 0 and pair.refusals == 0
  pair.run(:collect)
}

// The offsets of the rooted objects that are large.
fn Pair.large_offsets(self) -> List<Int> {
  objects = @roots.map(root => @heap.root(root))
  large = objects.filter(object => @heap.ref_count(object) + @heap.data(object).size >= 512)
  large.map(object => @heap.offset(object))
}

test "they agree while large objects are packed, which no other collection moves" (seed: u8) {
  set_time_limit(120s)
  var pair = Pair { heap: Heap.with_boundary(32, each(4, 32)) }, rng = random.new(seed), moves = 0
  for _ in 0..40 {
    for _ in 0..3 {
      size = ObjectSize.all[rng.below(ObjectSize.all.size)]
      table = TableSize.all[rng.below(TableSize.all.size)]
      pair.run(:allocate_table(size, table, if rng.chance(0.7) { none } else { u8(rng.below(9)) }))
    }

    for _ in 0..30 { pair.run(random_step(edit rng, pair.roots.size < 12)) }
    offsets = pair.large_offsets()
    pair.run(:collect)
    pair.run(:evacuate(255, 2))
    expect pair.large_offsets() == offsets
    pair.run(:pack)
    if pair.large_offsets() != offsets { moves += 1 }
    if moves == 3 { break }
  }

  expect moves == 3
  pair.run(:collect)
}

test "they agree while the heap grows and shrinks" (seed: u8) {
  set_time_limit(120s)
  var pair = Pair { heap: Heap.between(32 << 10, 1 << 20) }, rng = random.new(seed)
  for round in 1..=2 {
    while pair.heap.size() <= 400 << 10 {
      size = ObjectSize.all[rng.below(ObjectSize.all.size)]
      pair.run(:allocate_table(size, TableSize.all[rng.below(TableSize.all.size)], none))
      for _ in 0..10 { pair.run(random_step(edit rng, true)) }
    }

    while 5 * pair.heap.stats.live_bytes > pair.heap.size() {
      for _ in 0..30 { pair.run(random_step(edit rng, false)) }
      pair.run(:collect)
    }

    if rng.chance(0.5) { pair.run(:trim) }
    collections = pair.heap.stats.collections
    while pair.heap.stats.shrinks < round {
      expect pair.heap.stats.collections < collections + 20
      pair.run(:garbage(255))
    }
  }

  expect pair.refusals == 0
  pair.run(:collect)
}

test "they agree while the limit is lowered until it's too low, and raised again" (seed: u8) {
  set_time_limit(120s)
  var pair = Pair { heap: Heap.between(32 << 10, 1 << 20) }, rng = random.new(seed)
  while pair.heap.size() <= 400 << 10 {
    size = ObjectSize.all[rng.below(ObjectSize.all.size)]
    pair.run(:allocate_table(size, TableSize.all[rng.below(TableSize.all.size)], none))
    for _ in 0..60 { pair.run(random_step(edit rng, true)) }
  }

  loop {
    pair.heap.set_limit(pair.heap.size() * 7 / 8) catch _ { break }
    expect pair.compare() == pair.heap.stats.live_objects
    for _ in 0..10 { pair.run(random_step(edit rng, true)) }
  }

  expect pair.compare() == pair.heap.stats.live_objects and pair.heap.stats.shrinks >= 2
  pair.heap.set_limit(1 << 20)
  refusals = pair.refusals
  for _ in 0..300 { pair.run(random_step(edit rng, true)) }
  expect pair.refusals == refusals
  pair.run(:collect)
}
