// What holds in the middle of each step of a packing.

part of packing

spec fn swapped(homes: [u32], word: Int) -> Int {
  if not 0 <= word < homes.size * block_words { return word }
  homes[word / block_words] * block_words + word % block_words
}

spec fn slid(shifts: [Shift], word: Int) -> Int {
  last = shifts.last() else return word
  if last.from <= word { word - last.by } else { slid(shifts[..shifts.size - 1], word) }
}

spec fn are_in_order(shifts: [Shift]) -> Bool {
  every later in 0..shifts.size {
    every earlier in 0..later { shifts[earlier].from < shifts[later].from }
  }
}

// Whether, of the first `done` blocks, the small ones have gone to `first_small` and above, and the
// others below that in their old order. The rest haven't moved.
spec fn are_raised(blocks: [Block], homes: [u32], first_small: Int, done: Int) -> Bool {
  homes.size == blocks.size
    and 0 <= first_small <= done <= blocks.size
    and (every index in done..blocks.size { homes[index] == index })
    and (every index in 0..done {
      homes[index] < done and (homes[index] >= first_small) == (blocks[index].kind == :small)
    })
    and every later in 0..done {
      every earlier in 0..later {
        homes[earlier] != homes[later]
          and (homes[earlier] < homes[later] or homes[earlier] >= first_small)
      }
    }
}

spec fn are_inverses(homes: [u32], origins: [u32]) -> Bool {
  origins.size == homes.size and every index in 0..homes.size {
    origins[index] < homes.size and homes[origins[index]] == index
  }
}

spec fn is_swapped(was: [u32], words: [u32], homes: [u32]) -> Bool {
  words.size == was.size
    and homes.size * block_words <= was.size
    and every word in 0..homes.size * block_words {
      swapped(homes, word) < words.size and words[swapped(homes, word)] == was[word]
    }
}

// Whether the first `count` words of two blocks have changed places, and nothing else has changed.
spec fn are_exchanged(was: [u32], words: [u32], low: Int, high: Int, count: Int) -> Bool {
  words.size == was.size and every word in 0..words.size {
    from = if low * block_words <= word < low * block_words + count {
      word + (high - low) * block_words
    } else if high * block_words <= word < high * block_words + count {
      word - (high - low) * block_words
    } else {
      word
    }

    0 <= from < was.size and words[word] == was[from]
  }
}

spec fn keeps_order(blocks: [Block], homes: [u32]) -> Bool {
  homes.size == blocks.size and every later in 0..blocks.size {
    every earlier in 0..later {
      blocks[earlier].kind != :large
        or blocks[later].kind != :large
        or homes[earlier] < homes[later]
    }
  }
}

// Whether the large objects' words that had offsets below `done` are in order below `end`, and
// nothing above that has changed.
spec fn has_slid(
  raised: [u32],
  space: Space,
  homes: [u32],
  words: [u32],
  shifts: [Shift],
  done: Int,
  end: Int,
) -> Bool {
  opaque

  words.size == raised.size
    and 0 <= end <= words.size
    and are_in_order(shifts)
    and (every index in 0..shifts.size { shifts[index].from < done })
    and (every word in end..words.size { words[word] == raised[word] })
    and (every word in done..space.blocks.size * block_words {
      not is_of_kind(space.blocks, word, :large) or end <= swapped(homes, word)
    })
    and (every word in 0..done {
      to = slid(shifts, word)
      not is_large_word(space, word)
        or (0 <= to < end
          and swapped(homes, word) < raised.size
          and words[to] == raised[swapped(homes, word)])
    })
    and (every word in 0..done {
      not is_large_word(space, word)
        or not is_large_word(space, word + 1)
        or slid(shifts, word) + 1 == if word + 1 < done { slid(shifts, word + 1) } else { end }
    })
    and every later in 0..done {
      every earlier in 0..later {
        not is_large_word(space, earlier)
          or not is_large_word(space, later)
          or slid(shifts, earlier) < slid(shifts, later)
      }
    }
}

proof fn slide_copies(
  raised: [u32],
  space: Space,
  homes: [u32],
  earlier: [u32],
  earlier_shifts: [Shift],
  words: [u32],
  shifts: [Shift],
  start: Int,
  end: Int,
  size: Int,
) {
  spec from = swapped(homes, start)

  require has_slid(raised, space, homes, earlier, earlier_shifts, start, end),
    keeps_order(space.blocks, homes)
  require size > 0, is_of_kind(space.blocks, start, :large), is_in_one_block(start, size)
  require words.size == earlier.size, 0 <= from, from + size <= words.size
  require every word in 0..words.size {
    words[word] == if end <= word < end + size { earlier[word - end + from] } else { earlier[word] }
  }

  require shifts.size > 0
      and shifts[shifts.size - 1].from == start
      and shifts[..shifts.size - 1] == earlier_shifts
    or shifts == earlier_shifts
  require start - end == if shifts.size == 0 { 0 } else { shifts[shifts.size - 1].by }

  claim has_slid(raised, space, homes, words, shifts, start + size, end + size)
}
