// What one change may do to the tower. The store's rules ask these of every change, whichever route
// made it. `was` is the saved tower brought up to the time of the change, so what the clock did in
// between isn't counted.
import ./layout { CarNumber }
import ./promises { has_booking }
import ./tower { Tower }

// Whether the lift is still doing what it was, at the same time and place.
pub fn leaves_the_lift_alone(was: Tower, now: Tower) -> Bool {
  now.now == was.now
    and now.under_way == was.under_way
    and now.timetable.first_stop == was.timetable.first_stop
    and now.timetable.free_from >= was.timetable.free_from
}

// Whether each booking that's still there has kept its time, unless the lift is slower, a car has
// been corrected, or the driver whose car is on the lift has given up their time.
pub fn delays_only_with_cause(was: Tower, now: Tower) -> Bool {
  at_entrance = was.layout.car_at_entrance()
  now.timetable.lift.is_slower_than(was.timetable.lift)
    or corrects_a_car(was, now)
    or was.pickups.any(pickup => pickup.car == at_entrance and not has_booking(now.pickups, pickup))
    or was.pickups.all(pickup => now.pickups.has(pickup) or not has_booking(now.pickups, pickup))
}

// Whether a car that was registered already has another height, or is on another shelf.
pub fn corrects_a_car(was: Tower, now: Tower) -> Bool {
  now.layout.cars.any((number, after) => {
    was.layout.cars.get(number) is some(before)
      and (after.height_mm != before.height_mm
        or (after.shelf() is not none and after.shelf() != before.shelf()))
  })
}

// The cars that were added, removed, moved, booked, canceled, or put in or out of the queue, or
// whose routine or extra time has changed.
pub fn cars_acted_on(was: Tower, now: Tower) -> Set<CarNumber> {
  cars = Set.of(was.layout.cars.keys()).union(Set.of(now.layout.cars.keys()))
  cars.filter(car => {
    was.layout.cars.get(car) != now.layout.cars.get(car)
      or was.pickup(car)?.wanted != now.pickup(car)?.wanted
      or was.pickup(car)?.from_routine != now.pickup(car)?.from_routine
      or was.missed.get(car) != now.missed.get(car)
      or was.is_waiting(car) != now.is_waiting(car)
      or was.routines.get(car) != now.routines.get(car)
  })
}

// Whether the change is about one car, or else about the lift and the shelves. So a promise can't
// be dropped along the way, even by the attendant, who may cancel any.
pub fn does_one_thing(was: Tower, now: Tower) -> Bool {
  is_same_tower =
    now.timetable.lift == was.timetable.lift and now.layout.shelves == was.layout.shelves
  cars_acted_on(was, now).size <= if is_same_tower { 1 } else { 0 }
}
