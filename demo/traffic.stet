// A city's traffic, kept in the heap.
//
// On each tick, every vehicle drives to its next junction. If another got there first on that tick,
// it changes lanes to overtake, and forgets that a tick later. A car lasts for one journey, and
// then a new one takes its place. A bus goes round its line all day.

import markregion { Heap, Ref, Root }
import random
import ./streets { Streets }

// The objects' tags, and what each of them holds.
const fleet_tag: u8 = 0  // A reference to each vehicle.
const route_tag: u8 = 1  // Junctions, as data. A bus line is a large one that its buses share.
const car_tag: u8 = 2
const bus_tag: u8 = 3
const lane_change_tag: u8 = 4

// A vehicle's references, and then its data.
const route_ref = 0
const lane_change_ref = 1
const id_word = 0
const position_word = 1
const lane_word = 2

// A lane change's references, and then its data.
const mover_ref = 0
const overtaken_ref = 1
const new_lane_word = 0

const vehicles_per_bus = 20
const buses_per_line = 200
const line_length = 600

pub data Totals {
  vehicles: Int = 0,
  routes: Int = 0,
  lane_changes: Int = 0,
  checksum: u64 = 0,  // Covers every junction that was reached, and who overtook whom.
}

pub fn Totals.record(edit self, word: u32) {
  @checksum = (@checksum ^ u64(word)) *% 0x100_0000_01b3
}

pub type City {
  pub readonly heap: Heap,
  pub readonly totals: Totals = Totals {},
  fleet: Root,
  streets: Streets,
  rng: random.Rng,

  // For each junction, the place in the fleet of the last vehicle to reach it on this tick.
  arrivals: List<u32?>,
}

pub fn City.new(take heap: Heap, vehicles: Size, seed: Int) -> City {
  fleet = heap.add_root(heap.allocate_blank(fleet_tag, vehicles, 0))
  streets = Streets.new(vehicles)
  arrivals = List<u32?>.filled(streets.junction_count(), none)
  var city = City { heap, fleet, streets, rng: random.new(seed), arrivals }
  for place in 0..vehicles {
    if place % vehicles_per_bus == 0 { city.add_bus(place) } else { city.add_car(place) }
  }

  city
}

pub fn City.tick(edit self) {
  @arrivals.fill(none)
  for place in 0..@heap.ref_count(@heap.root(@fleet)) { @drive(place) }
}

fn City.drive(edit self, place: Int) {
  vehicle = @vehicle(place)
  @finish_lane_change(vehicle)
  route = @follow(vehicle, route_ref)
  var position = @heap.data(vehicle)[position_word] + 1
  if position == @heap.data(route).size {
    if @heap.tag(vehicle) == car_tag { return @add_car(place) }
    position = 0
  }

  @heap.data(vehicle)[position_word] = position
  junction = @heap.data(route)[position]
  @totals.record(junction)
  if replace(edit @arrivals[junction], u32(place)) is some(ahead) { @overtake(place, ahead) }
}

fn City.overtake(edit self, place: Int, ahead: Int) {
  new_lane = 1 - @heap.data(@vehicle(place))[lane_word]
  change = @heap.allocate(lane_change_tag, [@vehicle(place), @vehicle(ahead)], [new_lane])

  // The allocation may have moved the vehicle, so it's found again from the root.
  @heap.set_ref(@vehicle(place), lane_change_ref, change)
  @totals.lane_changes += 1
}

fn City.finish_lane_change(edit self, vehicle: Ref) {
  change = @heap.ref(vehicle, lane_change_ref) else return
  @heap.data(@follow(change, mover_ref))[lane_word] = @heap.data(change)[new_lane_word]
  @heap.set_ref(vehicle, lane_change_ref, none)
  @totals.record(@heap.data(@follow(change, overtaken_ref))[id_word])
  @totals.record(@heap.data(vehicle)[lane_word])
}

fn City.add_car(edit self, place: Int) {
  length = streets.journey_length(edit @rng)
  @add_vehicle(place, car_tag, @new_route(place, length), 0)
}

fn City.add_bus(edit self, place: Int) {
  line = if place % (vehicles_per_bus * buses_per_line) == 0 {
    @new_route(place, line_length)
  } else {
    @follow(@vehicle(place - vehicles_per_bus), route_ref)
  }

  @add_vehicle(place, bus_tag, line, u32(@rng.below(line_length)))
}

fn City.add_vehicle(edit self, place: Int, tag: u8, route: Ref, position: u32) {
  vehicle = @heap.allocate(tag, [route, none], [u32.wrap(@totals.vehicles), position, 0])
  @heap.set_ref(@heap.root(@fleet), place, vehicle)
  @totals.vehicles += 1
}

fn City.new_route(edit self, home: Size, length: Size) -> Ref {
  route = @heap.allocate_blank(route_tag, 0, length)
  @streets.plan(home, edit @rng, edit @heap.data(route))
  @totals.routes += 1
  route
}

inline fn City.vehicle(self, place: Int) -> Ref { @follow(@heap.root(@fleet), place) }

inline fn City.follow(self, object: Ref, index: Int) -> Ref {
  @heap.ref(object, index) else panic("this reference is always set")
}
