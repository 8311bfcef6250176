import random

test "every number is found at its place, however they're spread" (seed: u32) {
  var rng = random.new(seed), numbers = List<Size>(), next = 0
  widest = 1 << rng.below(16)
  for _ in 0..rng.below(300) {
    next += if rng.chance(0.5) { 0 } else { rng.below(widest) }
    numbers.push(next)
    next += 1
  }

  numbers.reverse()
  directory = Directory.of(numbers)
  expect every place, number in numbers { directory.place_of(number) == place }
}
