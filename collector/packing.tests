import ./objects { null }
import ./space { Kind }

// A space just after a collection that found these ranges of words, in blocks of these kinds.
fn collected(kinds: [Kind], live: [(Int, Int)]) -> Space {
  var space = Space.new(kinds.size, 0, kinds.size)
  _ = space.allocate(kinds.size * block_words)

  // Each small block is freed on its own, so that it's the one that is taken next.
  for small, kind in kinds {
    if kind != :small { continue }

    space.begin_collection([])
    for index in 0..kinds.size {
      if index != small { space.mark(index * block_words, 1) }
    }

    space.sweep()
    _ = space.take_free_block(0)
  }

  space.begin_collection([])
  for (start, size) in live { space.mark_across_blocks(start, size) }
  space.sweep()
  expect space.blocks.map(block => block.kind) == kinds
  space
}

// An array in which each word holds its own offset.
fn numbered(blocks: Int) -> List<u32> { List.filled_by(blocks * block_words, word => u32(word)) }

test "large objects close up, even where one overlaps its old place" {
  live = [(0, 600), (604, 5000), (8000, 513)]
  var space = collected([:large, :large, :large, :large, :large], live), words = numbered(5)
  moves = pack(edit words, edit space, :free_in_middle)
  expect live.map(((start, _)) => moves.apply(u32(start))) == [0, 600, 5600]
  expect words[600..5600] == numbered(5)[604..5604] and words[5600..6113] == numbered(5)[8000..8513]
  expect not moves.has_brought(599) and moves.has_brought(600) and moves.apply(null) == null
  expect space.blocks.map(block => block.kind) == [:large, :large, :large, :free, :free]
}

test "a large object passes small blocks, though no block is free" {
  var space = collected([:small, :large, :large, :small], [(7, 2), (2052, 4092), (6200, 1)])
  var words = numbered(4)
  moves = pack(edit words, edit space, :free_in_middle)
  expect moves.apply(2052) == 0 and words[..4092] == numbered(4)[2052..6144]
  expect moves.apply(7) == 2 * block_words + 7 and words[2 * block_words + 7] == 7
  expect moves.apply(6200) == 6200 and not moves.has_brought(6200)
  expect space.blocks.map(block => block.kind) == [:large, :large, :small, :small]
}

test "packing down leaves the top free, and doesn't count a block that ends where it began" {
  var space = collected([:free, :small, :large, :free, :small], [(2050, 2), (4100, 600), (8200, 1)])
  var words = numbered(5)
  moves = pack(edit words, edit space, :free_on_top)
  expect moves.apply(4100) == 0 and words[..600] == numbered(5)[4100..4700]
  expect moves.apply(2050) == 2050 and words[2050] == 2050 and not moves.has_brought(2050)
  expect moves.apply(8200) == 4104 and words[4104] == 8200 and moves.has_brought(4104)
  expect space.blocks.map(block => block.kind) == [:large, :small, :small, :free, :free]
  expect space.extent == 3
}

// What comes next in the heap: a gap, and then a large object or a small block.
data Stretch { gap: Words, size: Words, is_small: Bool }
type Words = Int where 0 <= it <= 2 * block_words
type Stretches = List<Stretch> where it.size <= 8

test "each live word is where the moves say, and no gap is left" (stretches: Stretches) {
  var kinds = List<Kind>(), live = List<(Int, Int)>(), end = 0, large_words = 0
  for stretch in stretches {
    start = (end + stretch.gap).round_up(if stretch.is_small { block_words } else { line_words })
    size = if stretch.is_small { block_words } else { 513 + stretch.size }
    end = start + size
    live.push((start, size))
    kinds.grow_to(start / block_words, :free)
    kinds.grow_to(end.ceil_div(block_words), if stretch.is_small { :small } else { :large })
    if not stretch.is_small { large_words += size.round_up(line_words) }
  }

  kinds.push(:free)
  var space = collected(kinds, live), words = numbered(kinds.size)
  layout = each(Layout.all)
  moves = pack(edit words, edit space, layout)
  for (start, size) in live {
    to = moves.apply(u32(start))
    for word in u32(start)..u32(start + size) {
      now = moves.apply(word)
      expect now - to == word - start and words[now] == word
      expect moves.has_brought(now) == (now != word)
      expect space.blocks[now / block_words].kind == kinds[word / block_words]
    }
  }

  (large, small) = (large_words.ceil_div(block_words), kinds.count(kind => kind == :small))
  expect space.free_blocks == kinds.size - large - small
  first_free = if layout == :free_on_top { large + small } else { large }
  expect space.blocks[first_free..first_free + space.free_blocks].all(block => block.kind == :free)
}
