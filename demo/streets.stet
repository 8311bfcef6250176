// The city's map, which is a square grid of junctions whose edges wrap around.

import random

pub type Streets { side: Int } where side >= 1

// Makes a city with about one junction for each vehicle.
pub fn Streets.new(vehicles: Size) -> Streets { Streets { side: vehicles.isqrt() + 1 } }

pub fn Streets.junction_count(self) -> Int { @side * @side }

// Fills a route with a walk from a random junction, in which each step is east or south.
pub fn Streets.plan(self, edit rng: random.Rng, edit route: [u32]) {
  var x = rng.below(@side), y = rng.below(@side)
  for edit junction in route {
    junction = u32(y * @side + x)
    if rng.below(2) == 0 { x = @next(x) } else { y = @next(y) }
  }
}

fn Streets.next(self, coordinate: Int) -> Int {
  if coordinate + 1 == @side { 0 } else { coordinate + 1 }
}

// How many junctions a car's journey has. Most are short, but a few cross the city.
pub fn journey_length(edit rng: random.Rng) -> Size {
  if rng.below(500) == 0 { rng.between(40, 200) } else { rng.between(4, 20) }
}
