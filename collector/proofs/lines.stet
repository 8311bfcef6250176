// Ties the tricks on one group's bits to the lines of the map.

part of lines

// Whether `unused` has the lines of the group at `base` that aren't marked, from `from` on.
spec fn shows_unused(unused: u64, used: [u64], base: Int, from: Int) -> Bool {
  0 <= base and base + 64 <= line_count(used) and every line in base..base + 64 {
    has(unused, line - base) == (from <= line and not is_marked(used, line))
  }
}

proof fn lowest_of(lines: u64) {
  spec lowest = lines.trailing_zeros()
  claim (lines == 0) == (lowest == 64)
  claim lowest == 64 or has(lines, lowest)
  claim every line in 0..64 { line >= lowest or not has(lines, line) }
}

proof fn ends_of(lines: u64) {
  spec low = (~lines).trailing_zeros()
  spec high = (~lines).leading_zeros()
  claim (lines == all_lines) == (low == 64) and (low == 64) == (high == 64)
  claim not has(lines, low) and not has(lines, 63 - high)
  claim every line in 0..64 { low <= line < 64 - high or has(lines, line) }
}

// Adding the lowest of `starts` to `unused` finds the end of the run that begins there.
proof fn carry_through(unused: u64, starts: u64) {
  require starts == 0 or has(unused, starts.trailing_zeros())

  spec first = starts & (0 -% starts)
  spec end = (unused +% first) & ~unused
  spec low = first.trailing_zeros()
  spec high = end.trailing_zeros()
  claim low == starts.trailing_zeros() and low <= high and (end == 0) == (high == 64) by bits
  claim not has(unused, high) and (low == 64 or low < high) by bits
  claim every line in 0..64 { line < low or high <= line or has(unused, line) } by bits
  claim end == 0 or first < end by bits
  claim every line in 0..64 { end == 0 or has(end -% first, line) == (low <= line < high) } by bits
}

// A run of bits in `unused` is a run of unused lines in the map.
proof fn run_in_group(unused: u64, used: [u64], base: Int, from: Int, first: Int, end: Int) {
  require shows_unused(unused, used, base, from), 0 <= first < end <= 64
  claim has_all(unused, first, end)
    == (from <= base + first and is_unused(used, base + first, base + end))
}

// The group's first run of `count` bits, which begins at `low`, is the map's first there.
proof fn first_run(unused: u64, used: [u64], base: Int, from: Int, count: Int, low: Int) {
  require shows_unused(unused, used, base, from), count >= 1, 0 <= low < 64
  require has_all(unused, low, low + count)
  require every line in 0..low { not has_all(unused, line, line + count) }
  claim low + count <= 64 and from <= base + low and is_unused(used, base + low, base + low + count)
  claim has_no_hole(used, max(from, base), base + low, count)

  prove every first in max(from, base)..base + low {
    not is_unused(used, first, first + count)
  } by {
    run_in_group(unused, used, base, from, first - base, first - base + count)
  }
}

// If the group has no run of `count` bits, one can only begin in its last `high` lines.
proof fn no_run(unused: u64, used: [u64], base: Int, from: Int, count: Int, high: Int) {
  require shows_unused(unused, used, base, from), count >= 1, 0 <= high < 64
  require has_all(unused, 64 - high, 64), not has(unused, 63 - high)
  require count > 64 or every line in 0..64 { not has_all(unused, line, line + count) }
  claim high < count
  claim high == 0 or (from <= base + 64 - high and is_unused(used, base + 64 - high, base + 64))
  claim has_no_hole(used, max(from, base), base + 64 - high, count)

  prove every first in max(from, base)..base + 64 - high {
    not is_unused(used, first, first + count)
  } by {
    if first + count <= base + 64 {
      run_in_group(unused, used, base, from, first - base, first - base + count)
    }
  }
}

// If the first run reaches the end of the group, none ends inside it.
proof fn no_run_ends(unused: u64, used: [u64], base: Int, from: Int, count: Int, low: Int) {
  require shows_unused(unused, used, base, from), count >= 1, 0 <= low <= 64, base <= from
  require has_all(unused, low, 64)
  require every line in 0..low { not has_all(unused, line, line + count) }
  claim every end in from + count..base + 64 {
    not (is_marked(used, end) and is_unused(used, end - count, end))
  } by {
    run_in_group(unused, used, base, from, end - count - base, end - base)
  }
}
