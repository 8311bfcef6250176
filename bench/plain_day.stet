// The same day as in day.stet, in ordinary values and with no heap. The tests compare the two.

import random
import ./day { lane_changes_under_way, vehicles_per_bus }

// A route's junctions are numbered in order.
data Route { length: Int, first: u32 }
data LaneChange { new_lane: u32, junction: u32 }
data Vehicle { id: u32, route: Route, position: Int = 0, lane: u32 = 0, change: LaneChange? = none }

type City { rng: random.Rng, fleet: List<Vehicle> = [], allocations: Int = 0, checksum: u64 = 0 }

// Returns the day's checksum.
pub fn run(vehicles: day.Vehicles, allocations: Int) -> u64 {
  var city = City { rng: random.new(1) }
  lines = List.filled_by(vehicles / day.vehicles_per_line, _ => city.new_route(600, 5000))
  for place in 0..vehicles {
    is_bus = place % vehicles_per_bus == 0
    route = if is_bus { lines[city.rng.below(lines.size)] } else { city.new_route(4, 60) }
    vehicle = city.new_vehicle(route)
    city.fleet.push(vehicle)
  }

  var changing = [0; lane_changes_under_way]
  while city.allocations < allocations {
    for _ in 0..day.lane_changes_per_journey {
      place = city.rng.below(vehicles)
      city.finish_lane_change(replace(edit changing[city.allocations % changing.size], place))
      city.change_lanes(place)
    }

    city.end_journey()
  }

  city.checksum
}

fn City.change_lanes(edit self, place: Int) {
  new_lane = @fleet[@rng.below(@fleet.size)].lane ^ 1
  edit mover = @fleet[place]
  mover.position = (mover.position + 1) % mover.route.length
  mover.change = LaneChange { new_lane, junction: mover.route.first +% u32(mover.position) }
  @allocations += 1
}

fn City.finish_lane_change(edit self, place: Int) {
  change = @fleet[place].change.take() else return
  @fleet[place].lane = change.new_lane
  @record(change.junction)
}

fn City.end_journey(edit self) {
  var place = @rng.below(@fleet.size)
  while place % vehicles_per_bus == 0 { place = @rng.below(@fleet.size) }
  @record(@fleet[place].id)
  route = @new_route(4, 60)
  @fleet[place] = @new_vehicle(route)
}

fn City.new_vehicle(edit self, route: Route) -> Vehicle {
  @allocations += 1
  Vehicle { id: u32.wrap(@allocations - 1), route }
}

fn City.new_route(edit self, shortest: Int, longest: Int) -> Route {
  @allocations += 1
  Route { length: @rng.between(shortest, longest), first: u32.wrap(@rng.next()) }
}

fn City.record(edit self, word: u32) { @checksum = (@checksum ^ u64(word)) *% 0x100_0000_01b3 }
