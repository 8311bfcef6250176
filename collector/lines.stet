// The sizes of lines and blocks, and the map of which lines are in use.
//
// Lines are short, since objects that die in no particular order leave a survivor in most long
// ones. The map has a u64 for each group of 64 lines, where bit n stands for the group's line n.

pub const word_bytes = 4
pub const line_words = 4
pub const block_words = 2048
pub const block_lines = block_words / line_words

const group_lines = 64
const group_words = group_lines * line_words
pub const block_groups = block_lines / group_lines

pub const all_lines: u64 = u64.max_value()

// The lines from `first` up to `end`.
pub data Run { first: Size, end: Size }

// Returns the lines of a group that a range touches, given where it starts in that group. It may go
// on into the next.
inline fn touched(start: Int, words: Size) -> u64 {
  require 0 <= start < group_words, words >= 1

  claim every line in 0..64 {
    has(result, line) == touches(start, words, line)
  }

  first = start / line_words
  last = min((start + words - 1) / line_words, group_lines - 1)
  (all_lines <<% first) & (all_lines >> (group_lines - 1 - last))
}

// Marks the lines that a range of words touches.
pub inline fn mark(edit used: [u64], start: Size, words: Size) {
  require words >= 1
  claim every line in 0..line_count(used) {
    is_marked(used, line) == (is_marked(old used, line) or touches(start, words, line))
  }

  used[start / group_words] |= touched(start % group_words, words)
  if start % group_words + words > group_words {
    mark_later_groups(edit used, start, start + words)
  }
}

pub inline fn prefetch(used: [u64], at: Size) { used.prefetch(at / group_words) }

fn mark_later_groups(edit used: [u64], start: Size, end: Int) {
  spec from = (start / group_words + 1) * group_lines
  claim every line in 0..line_count(used) {
    is_marked(used, line) == (is_marked(old used, line) or (from <= line and line * line_words < end))
  }

  for group in start / group_words + 1..end.ceil_div(group_words) {
    invariant every line in 0..line_count(used) {
      is_marked(used, line)
        == (is_marked(old used, line) or (from <= line < group * group_lines and line * line_words < end))
    }

    used[group] |= touched(0, end - group * group_words)
  }
}

// Returns the lines that begin a run of at least `count` of these lines, within the group.
inline fn run_starts(lines: u64, count: Int, doublings: Int) -> u64 {
  require 0 <= doublings <= 6, 1 <= count <= 1 << doublings

  // Each step doubles the length of the run that a bit stands for, until it's long enough.
  var starts = lines
  for step in 0..doublings {
    starts &= starts >> (min(2 << step, count) - min(1 << step, count))
  }

  starts
}

// Returns the hole that begins at an unused line.
inline fn hole_at(used: [u64], first: Size) -> Run {
  var wanted = all_lines <<% (first % group_lines)
  for group in first / group_lines..used.size {
    found = used[group] & wanted
    if found != 0 {
      return Run { first, end: group * group_lines + found.trailing_zeros() }
    }

    wanted = all_lines
  }

  Run { first, end: used.size * group_lines }
}

// Returns the first hole from the line `from` on that has at least `min_lines` lines. A hole is a
// run of unused lines that ends at a used one, or at the end of the map.
pub inline fn find_hole(used: [u64], from: Size, min_lines: Int) -> Run? {
  require min_lines >= 1
  tested claim if result is some(hole) {
    hole.end - hole.first >= min_lines
      and every line in hole.first..hole.end { not is_marked(used, line) }
  }

  var wanted = all_lines <<% (from % group_lines)
  var carried = 0  // How many unused lines lead up to the group.
  for group in from / group_lines..used.size {
    (base, unused) = (group * group_lines, ~used[group] & wanted)
    if carried + (~unused).trailing_zeros() >= min_lines { return hole_at(used, base - carried) }

    starts = run_starts(unused, min(min_lines, group_lines), 6)
    if starts != 0 and min_lines <= group_lines {
      return hole_at(used, base + starts.trailing_zeros())
    }

    carried = if unused == all_lines { carried + group_lines } else { (~unused).leading_zeros() }
    wanted = all_lines
  }

  none
}

// Marks and returns the hole that `find_hole` would find, but only if it's in the same group as the
// line `from` and ends before that does. That's the usual case, and it takes no loop.
pub inline fn take_nearby_hole(edit used: [u64], from: Size, min_lines: Int) -> Run? {
  require 1 <= min_lines <= 16

  group = from / group_lines
  unused = ~(try used.get(group)) & (all_lines <<% (from % group_lines))
  starts = run_starts(unused, min_lines, 4)

  // Adding a hole's first bit carries through the hole, to the used line after it.
  first = starts & (0 -% starts)
  end = (unused +% first) & ~unused
  if end == 0 { return none }

  used[group] |= end - first
  base = group * group_lines
  Run { first: base + first.trailing_zeros(), end: base + end.trailing_zeros() }
}

spec fn has(lines: u64, line: Int) -> Bool { 0 <= line < 64 and ((lines >> line) & 1) == 1 }

pub spec fn line_count(used: [u64]) -> Int { used.size * group_lines }

pub spec fn is_marked(used: [u64], line: Int) -> Bool {
  0 <= line < line_count(used) and has(used[line / 64], line % 64)
}

// Whether a range of words has any in this line.
pub spec fn touches(start: Int, words: Int, line: Int) -> Bool {
  line * line_words < start + words and start < (line + 1) * line_words
}
