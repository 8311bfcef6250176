// A day of city traffic in which the caller does little but use the heap, for timing it.
//
// Vehicles are picked at random. Each lane change is forgotten a short while later, and after every
// eighteen of them a car ends its journey, and a new car with a new route takes its place.

import markregion { Capacity, Heap, Ref, Root }
import random

const fleet_tag: u8 = 0
const route_tag: u8 = 1
const vehicle_tag: u8 = 2
const lane_change_tag: u8 = 3

// A vehicle's references, and then its data.
const route_ref = 0
const lane_change_ref = 1
const id_word = 0
const position_word = 1
const lane_word = 2

// A lane change's data. It refers to the vehicle that moves, and to the one that it overtakes.
const new_lane_word = 0
const junction_word = 1

pub const vehicles_per_bus = 20
pub const vehicles_per_line = 5000
const vehicles_per_watched = 400
pub const lane_changes_per_journey = 18
pub const lane_changes_under_way = 256

// Any more would need a heap of over 8 GiB.
pub type Vehicles = Int where vehicles_per_line <= it <= 27_595_098

// About how much is alive at any time: for each vehicle its place in the fleet and itself, a car's
// route, and the bus lines.
pub fn live_bytes(vehicles: Vehicles) -> Int {
  cars = vehicles - vehicles / vehicles_per_bus
  4 * (vehicles * 7 + cars * 33 + vehicles / vehicles_per_line * 2803)
}

// Whatever number of vehicles is allowed, there's a heap of twice their live data.
claim every vehicles: Vehicles { Capacity.of(2 * live_bytes(vehicles)) is not none }

pub type Day {
  pub readonly heap: Heap,
  pub readonly allocations: Int = 0,
  pub readonly checksum: u64 = 0,  // Covers all that was read from the heap.
  vehicles: Vehicles,
  fleet: Root,
  watched: List<Root> = [],
  rng: random.Rng,

  // The places in the fleet of the vehicles that are changing lanes, as a ring.
  changing: [u32; lane_changes_under_way] = [0; lane_changes_under_way],
}

pub fn Day.new(take heap: Heap, vehicles: Vehicles) -> Day {
  fleet = heap.add_root(heap.allocate_blank(fleet_tag, vehicles, 0))
  var day = Day { heap, vehicles, fleet, rng: random.new(1) }
  lines = List.filled_by(vehicles / vehicles_per_line, _ => {
    line = day.new_route(day.rng.between(600, 5000))
    day.heap.add_root(line)
  })

  for place in 0..vehicles {
    if place % vehicles_per_bus == 0 {
      line = day.heap.root(lines[day.rng.below(lines.size)])
      day.add_vehicle(place, line)
    } else {
      day.add_car(place)
    }

    if place % vehicles_per_watched == 1 { day.watched.push(day.heap.add_root(day.vehicle(place))) }
  }

  day
}

pub fn Day.run(edit self, allocations: Int) {
  while @allocations < allocations {
    for _ in 0..lane_changes_per_journey { @change_lanes() }
    @end_journey()
  }
}

fn Day.change_lanes(edit self) {
  place = @rng.below(@vehicles)
  @finish_lane_change(replace(edit @changing[@allocations % lane_changes_under_way], u32(place)))

  mover = @vehicle(place)
  other = @vehicle(@rng.below(@vehicles))
  junction = @advance(mover)
  new_lane = @heap.data(other)[lane_word] ^ 1
  change = @heap.allocate(lane_change_tag, [mover, other], [new_lane, junction])
  @heap.set_ref(@vehicle(place), lane_change_ref, change)
  @allocations += 1
}

// Moves a vehicle along its route, and returns the junction that it reaches.
inline fn Day.advance(edit self, vehicle: Ref) -> u32 {
  route = @follow(vehicle, route_ref)
  next = @heap.data(vehicle)[position_word] + 1
  position = if next == @heap.data(route).size { 0 } else { next }
  @heap.data(vehicle)[position_word] = position
  @heap.data(route)[position]
}

fn Day.finish_lane_change(edit self, place: Int) {
  vehicle = @vehicle(place)
  change = @heap.ref(vehicle, lane_change_ref) else return
  @heap.data(vehicle)[lane_word] = @heap.data(change)[new_lane_word]
  @record(@heap.data(change)[junction_word])
  @heap.set_ref(vehicle, lane_change_ref, none)
}

fn Day.end_journey(edit self) {
  var place = @rng.below(@vehicles)
  while place % vehicles_per_bus == 0 { place = @rng.below(@vehicles) }
  @record(@heap.data(@vehicle(place))[id_word])
  @add_car(place)
  if place % vehicles_per_watched == 1 {
    @heap.set_root(@watched[place / vehicles_per_watched], @vehicle(place))
  }
}

fn Day.add_car(edit self, place: Int) { @add_vehicle(place, @new_route(@rng.between(4, 60))) }

fn Day.add_vehicle(edit self, place: Int, route: Ref) {
  vehicle = @heap.allocate(vehicle_tag, [route, none], [u32.wrap(@allocations), 0, 0])
  @heap.set_ref(@heap.root(@fleet), place, vehicle)
  @allocations += 1
}

fn Day.new_route(edit self, length: Size) -> Ref {
  route = @heap.allocate_blank(route_tag, 0, length)
  first = u32.wrap(@rng.next())
  for step, edit junction in @heap.data(route) { junction = first +% u32.wrap(step) }
  @allocations += 1
  route
}

fn Day.record(edit self, word: u32) { @checksum = (@checksum ^ u64(word)) *% 0x100_0000_01b3 }

inline fn Day.vehicle(self, place: Int) -> Ref { @follow(@heap.root(@fleet), place) }

inline fn Day.follow(self, object: Ref, index: Int) -> Ref {
  @heap.ref(object, index) else panic("this reference is always set")
}
