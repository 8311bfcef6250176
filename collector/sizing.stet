// Decides how large a heap should be. Sizes are in blocks. The need is in words, and is the live
// data plus the object that's being asked for, if any.

import ./lines { block_words, word_bytes }

// 256 KiB. A smaller heap may refuse an object that would leave it half empty.
const min_fitting = 32

// A lull is an allocation that collects, and finds the need under a quarter of the size.
const lulls_to_shrink = 3

pub data Sizing {
  least: Size,
  limit: Size,
  lulls: Int = 0,  // How many there have been in a row, at the present size.
} where least <= limit

// It's midway between two and three times the need. A heap of just twice its need would have to
// grow again as soon as that rose at all.
fn Sizing.fitting(self, need: Int) -> Size {
  claim @is_fitting(result, need)

  max((need * 5).ceil_div(2 * block_words), min_fitting).clamp(@least, @limit)
}

// The size for a heap that's short of room.
pub fn Sizing.grown(self, size: Size, need: Int) -> Size {
  claim result == size
    or (result > size and need <= @limit * block_words and @is_fitting(result, need))

  // Rule 4: a need that the limit has to hold gets a size at which `policy.half_always_fits`.
  claim if need <= @limit * block_words {
    result >= @limit or (result >= 32 and 2 * need <= result * block_words)
  }

  if need > @limit * block_words { size } else { max(size, @fitting(need)) }
}

// The size for a heap that has room to spare.
pub fn Sizing.shrunk(self, size: Size, need: Int) -> Size {
  claim result == size or (result < size and @is_fitting(result, need))
  claim result * block_words <= @bounded(3 * need)

  min(size, @fitting(need))
}

// The size for a heap in which an allocation has collected, and found this need.
pub fn Sizing.review(edit self, size: Size, need: Int) -> Size {
  @lulls = if 4 * need < size * block_words { @lulls + 1 } else { 0 }
  if @lulls >= lulls_to_shrink { return @shrunk(size, need) }
  if 2 * need > size * block_words { @grown(size, need) } else { size }
}

spec fn Sizing.is_fitting(self, size: Int, need: Int) -> Bool {
  @bounded(2 * need) <= size * block_words <= @bounded(3 * need)
}

// A number of words, raised to 256 KiB and then brought within the least size and the limit.
spec fn Sizing.bounded(self, words: Int) -> Int {
  min(max(max(words, (256 << 10) / word_bytes), @least * block_words), @limit * block_words)
}
