// Chooses the lift's movements for pickups that are already in order. audit.stet checks whatever is
// chosen here before it's saved.
import ./layout { CarNumber, Layout, ShelfNumber }
import ./lift { Elevation }
import ./movement { Action, Time }
import ./pickup { Pickup }
import ./timetable { Timetable }

// The pickups are the ones that were asked for, in the same order. A promise that couldn't be kept
// has been moved to the earliest time that can.
pub data Plan { timetable: Timetable, pickups: List<Pickup> }

// By how many seconds, in all, the plan misses these promises.
pub fn Plan.delay(self, promises: [Pickup]) -> Int {
  @pickups.sum(pickup => pickup.promised) - promises.sum(pickup => pickup.promised)
}

// `start` is an empty timetable, which says where and when the lift is free.
pub fn plan(layout: Layout, take start: Timetable, now: Time, pickups: [Pickup]) -> Plan {
  var planner = Planner { layout, timetable: start, served: [] }

  // A driver who is overdue holds the lift until now. The others are planned as if they left now.
  if layout.car_at_entrance() is not none { planner.hand_over(pickups[0]) }
  planner.timetable.hold_until(now)

  for pickup in pickups[planner.served.size..] {
    planner.fetch(pickup)
    planner.hand_over(pickup)
  }

  Plan { timetable: planner.timetable, pickups: planner.served }
}

type Planner { layout: read Layout, timetable: Timetable, served: List<Pickup> }

fn Planner.shelf_of(self, car: CarNumber) -> ShelfNumber? { @layout.cars.get(car)?.shelf() }

fn Planner.elevation(self, shelf: ShelfNumber) -> Elevation {
  @layout.shelves.get(shelf)?.elevation_mm else panic("a car's shelf exists")
}

fn Planner.fetch_seconds(self, car: CarNumber, shelf: ShelfNumber) -> Int {
  Action.fetch(car, shelf).seconds(@timetable.lift, @elevation(shelf), 0)
}

// The car comes down just in time, since the lift can do nothing else while it's at the entrance.
fn Planner.fetch(edit self, pickup: Pickup) {
  shelf = @shelf_of(pickup.car) else panic("a booked car has a shelf")
  not_before = pickup.promised - @fetch_seconds(pickup.car, shelf)
  @timetable.add(:fetch(pickup.car, shelf), @elevation(shelf), 0, not_before)
}

fn Planner.hand_over(edit self, pickup: Pickup) {
  promised = max(pickup.promised, @timetable.free_at())
  @timetable.add(:hand_over(pickup.car), 0, 0, not_before: promised)
  @served.push(Pickup { ..pickup, promised })
}
