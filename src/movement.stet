// What the lift can do, and how long each thing takes.
import ./layout { CarNumber, ShelfNumber }
import ./lift { Elevation, Lift, travel_seconds }

// Whole seconds since 1970, up to the end of the year 9999.
pub type Time = Int where 0 <= it <= 253_402_300_799

// Seconds since 1970. They're rounded up, so that nothing is planned for a moment that has passed.
pub fn whole_seconds(moment: Moment) -> Int { moment.micros().ceil_div(1_000_000) }

expect whole_seconds(Moment.from_ms(1_000)) == 1 and whole_seconds(Moment.from_ms(1_001)) == 2

pub type Action =
  | empty
  | fetch(car: CarNumber, from: ShelfNumber)  // down to the entrance
  | hand_over(car: CarNumber)  // The lift waits while the driver drives out.
  | put_back(car: CarNumber, to: ShelfNumber)  // up again, since its driver isn't there
  | park(car: CarNumber, to: ShelfNumber)  // The driver drives in, and then the car goes up.
  | lower(car: CarNumber, from: ShelfNumber, to: ShelfNumber)  // ahead of its pickup

pub fn Action.car(self) -> CarNumber? {
  match self {
    :empty => none
    :fetch(car, _) | :hand_over(car) | :put_back(car, _) | :park(car, _) | :lower(car, _, _) => car
  }
}

pub fn Action.seconds(self, lift: Lift, from: Elevation, to: Elevation) -> Int {
  loaded = travel_seconds(from, to, lift.loaded_mm_per_second)
  match self {
    :empty => travel_seconds(from, to, lift.empty_mm_per_second)
    :fetch(_, _) | :put_back(_, _) => loaded + lift.transfer_seconds
    :hand_over(_) => loaded + lift.boarding_seconds
    :park(_, _) => lift.boarding_seconds + loaded + lift.transfer_seconds
    :lower(_, _, _) => lift.transfer_seconds + loaded + lift.transfer_seconds
  }
}

pub data Movement { action: Action, from: Elevation, to: Elevation, start: Time, end: Time }

// The car that an action puts on a new shelf, and that shelf.
pub spec fn Action.shelving(self) -> List<(CarNumber, ShelfNumber?)> {
  match self {
    :park(car, to) | :lower(car, _, to) => [(car, to)]
    :empty | :fetch(_, _) | :hand_over(_) | :put_back(_, _) => []
  }
}

// The new shelves that these movements give to cars, in order.
pub spec fn shelvings(movements: [Movement]) -> List<(CarNumber, ShelfNumber?)> {
  movements.flat_map(step => step.action.shelving())
}
