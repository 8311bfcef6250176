// Finds a number's place in a list of falling numbers, in two steps that don't branch.
//
// It takes 16 bytes for each group of 64 numbers that the list has any of, and as much again for
// every 4,096 numbers up to the highest.

const group_size = 64

// Some numbers in a row, with a bit for each that's in a list. The highest is at `first`.
data Group { members: u64 = 0, first: Size = 0 }

fn Group.add(edit self, number: Size, place: Size) {
  if @members == 0 { @first = place }
  @members |= 1 << (number % group_size)
}

inline fn Group.place_of(self, number: Size) -> Int {
  @first + ((@members >> (number % group_size)) >> 1).count_ones()
}

pub type Directory {
  groups: List<Group> = [],  // Just those that have members, from the highest down.
  top: List<Group> = [],     // The places of those in `groups`, by their own numbers.
}

pub fn Directory.of(numbers: [Size]) -> Directory {
  highest = numbers.first() else return Directory {}
  var groups = List<Group>(), top = List.filled(highest / group_size / group_size + 1, Group {})
  for place, number in numbers {
    group = number / group_size
    if place == 0 or group != numbers[place - 1] / group_size {
      top[group / group_size].add(group, groups.size)
      groups.push(Group {})
    }

    groups[groups.size - 1].add(number, place)
  }

  Directory { groups, top }
}

// For a number that wasn't in the list, it may return any place.
pub inline fn Directory.place_of(self, number: Size) -> Int? {
  group = number / group_size
  top = try @top.get(group / group_size)
  @groups.get(top.place_of(group))?.place_of(number)
}
