// The same traffic as in traffic.stet, in ordinary values and with no heap. The tests compare the
// two.

import random
import ./streets { Streets }
import ./traffic { Totals }

data Vehicle {
  id: Int,
  is_bus: Bool,
  route: Frozen<List<u32>>,
  position: Int,
  lane: u32 = 0,
  overtaking: Int? = none,  // The other vehicle's id.
}

pub fn run(vehicle_count: Size, ticks: Size, seed: Int) -> Totals {
  var rng = random.new(seed), totals = Totals {}, fleet = List<Vehicle>()
  map = Streets.new(vehicle_count)
  for place in 0..vehicle_count {
    if place % 20 != 0 {
      fleet.push(new_car(map, place, edit rng, edit totals))
      continue
    }

    route = if place % 4000 == 0 {
      new_route(map, place, 600, edit rng, edit totals)
    } else {
      fleet[place - 20].route
    }

    fleet.push(Vehicle { id: totals.vehicles, is_bus: true, route, position: rng.below(600) })
    totals.vehicles += 1
  }

  for _ in 0..ticks {
    var last_arrival = List<Int?>.filled(map.junction_count(), none)
    for place, edit vehicle in fleet {
      if vehicle.overtaking.take() is some(other) {
        vehicle.lane = 1 - vehicle.lane
        totals.record(u32.wrap(other))
        totals.record(vehicle.lane)
      }

      if not vehicle.is_bus and vehicle.position + 1 == vehicle.route.size {
        vehicle = new_car(map, place, edit rng, edit totals)
        continue
      }

      vehicle.position = (vehicle.position + 1) % vehicle.route.size
      junction = vehicle.route[vehicle.position]
      totals.record(junction)
      vehicle.overtaking = replace(edit last_arrival[junction], vehicle.id)
      if vehicle.overtaking is not none { totals.lane_changes += 1 }
    }
  }

  totals
}

fn new_car(map: Streets, home: Size, edit rng: random.Rng, edit totals: Totals) -> Vehicle {
  length = streets.journey_length(edit rng)
  route = new_route(map, home, length, edit rng, edit totals)
  totals.vehicles += 1
  Vehicle { id: totals.vehicles - 1, is_bus: false, route, position: 0 }
}

fn new_route(
  map: Streets,
  home: Size,
  length: Size,
  edit rng: random.Rng,
  edit totals: Totals,
) -> Frozen<List<u32>> {
  var route = List.filled(length, u32(0))
  map.plan(home, edit rng, edit route)
  totals.routes += 1
  Frozen.of(route)
}
