// The sizes of lines and blocks, and sets of a block's lines.
//
// A block has 64 lines, so a set of them is one u64, where bit n stands for line n. Marking an
// object's lines is then one `|`, and finding a hole is two counts of trailing zeros.

pub const word_bytes = 4
pub const line_words = 32
pub const block_lines = 64
pub const block_words = line_words * block_lines

pub const all_lines: u64 = u64.max_value()

// A run of one or more lines in a block.
pub data Run { first: Int, count: Int }
  where 0 <= first < block_lines and 1 <= count <= block_lines - first

pub inline fn Run.mask(self) -> u64 {
  claim every line in 0..64 { has(result, line) == (@first <= line < @first + @count) }

  (all_lines >> (block_lines - @count)) <<% @first
}

// Returns the lines that an object touches, given where it starts in its block.
pub inline fn touched(start: Int, words: Int) -> u64 {
  require 0 <= start < block_words, 1 <= words <= block_words - start

  claim every line in 0..64 {
    has(result, line) == (line * line_words < start + words and start < (line + 1) * line_words)
  }

  first = start / line_words
  last = (start + words - 1) / line_words
  (all_lines <<% first) & (all_lines >> (block_lines - 1 - last))
}

// Returns the lowest hole, which is a run of unused lines that can't be made longer.
pub inline fn first_hole(used: u64) -> Run? {
  claim (result is none) == (used == all_lines)
  claim if result is some(hole) {
    every line in 0..64 {
      if line <= hole.first + hole.count {
        has(used, line) == (line < hole.first or line == hole.first + hole.count)
      }
    }
  }

  if used == all_lines { return none }
  first = (~used).trailing_zeros()
  Run { first, count: min((used >> first).trailing_zeros(), block_lines - first) }
}

// Returns the lowest hole that has at least `min_lines` lines.
pub fn find_hole(used: u64, min_lines: Int) -> Run? {
  claim if result is some(hole) { hole.count >= min_lines and (hole.mask() & used) == 0 }

  var passed = used
  loop {
    invariant (used & ~passed) == 0

    hole = try first_hole(passed)
    if hole.count >= min_lines { return hole }
    passed |= hole.mask()
  }
}

spec fn has(lines: u64, line: Int) -> Bool { 0 <= line < 64 and ((lines >> line) & 1) == 1 }
