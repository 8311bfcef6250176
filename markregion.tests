import sim
import tasks

const kib = 1024

test "an object holds what it was made with" {
  var heap = Heap.new(64 * kib)
  route = heap.allocate(1, [], [10, 20, 30])
  car = heap.allocate(2, [none, route], [7])
  expect heap.tag(car) == 2 and heap.ref_count(car) == 2 and heap.data(car) == [7]
  expect heap.ref(car, 0) is none
  expect heap.ref(car, 1) is some(found)
    and heap.tag(found) == 1
    and heap.data(found) == [10, 20, 30]
}

test "a blank object can be filled in" {
  var heap = Heap.new(64 * kib)
  car = heap.allocate_blank(2, 2, 2)
  heap.set_ref(car, 1, car)
  heap.data(car)[0] += 5
  expect heap.data(car) == [5, 0] and heap.ref(car, 0) is none and heap.ref(car, 1) == car
}

type Misuse = read_data | read_ref | store_into | store | allocate_with | index_below | index_above

test "an expired Ref, or an index outside the object, panics" {
  misuse = each(Misuse.all)
  sim.allow_panics(1)
  expect tasks.isolated(() => {
    var heap = Heap.new(64 * kib)
    expired = heap.allocate(0, [none], [1])
    current = heap.allocate(0, [none], [2])
    match misuse {
      :read_data => _ = heap.data(expired)
      :read_ref => _ = heap.ref(expired, 0)
      :store_into => heap.set_ref(expired, 0, current)
      :store => heap.set_ref(current, 0, expired)
      :allocate_with => _ = heap.allocate(0, [expired], [])
      :index_below => heap.set_ref(current, -1, none)
      :index_above => heap.set_ref(current, 1, none)
    }
  }) fails tasks.StopReport { .. }
}
