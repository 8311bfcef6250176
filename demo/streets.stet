// The city's map, which is a square grid of junctions whose edges wrap around.

import random

pub type Streets { side: Int } where side >= 1

// Makes a city with a home junction for each place in the fleet.
pub fn Streets.new(vehicles: Size) -> Streets { Streets { side: vehicles.isqrt() + 1 } }

pub fn Streets.junction_count(self) -> Int { @side * @side }

// Fills a route with a walk from the junction `home`, in which each step is east or south.
pub fn Streets.plan(self, home: Size, edit rng: random.Rng, edit route: [u32]) {
  require home < @junction_count()

  var x = home % @side, y = home / @side
  for edit junction in route {
    junction = u32(y * @side + x)
    if rng.below(2) == 0 { x = @next(x) } else { y = @next(y) }
  }
}

fn Streets.next(self, coordinate: Int) -> Int {
  if coordinate + 1 == @side { 0 } else { coordinate + 1 }
}

// How many junctions a car's journey has. Most are short, but a few cross the city.
pub fn journey_length(edit rng: random.Rng) -> Size {
  if rng.below(500) == 0 { rng.between(40, 200) } else { rng.between(4, 20) }
}
