// What the lift has to get done, before any of it is timed.
import ../layout { CarNumber, ShelfNumber }
import ../lift { Elevation }
import ../movement { Movement, Time, shelvings }
import ../pickup { Pickup }
import ../promises { one_for_each_car }

// Putting a car on a shelf, which has no promised time and waits for a gap between pickups. The
// shelf and the start are those of the last plan. A car that has just come home has no shelf yet.
pub type Chore =
  | park(car: CarNumber, shelf: ShelfNumber?)
  | lower(car: CarNumber, shelf: ShelfNumber, start: Time)

pub fn Chore.car(self) -> CarNumber {
  match self {
    :park(car, _) | :lower(car, _, _) => car
  }
}

pub fn Chore.to_shelf(self, shelf: ShelfNumber) -> Chore {
  match self {
    :park(car, _) => :park(car, shelf)
    :lower(car, _, start) => :lower(car, shelf, start)
  }
}

pub fn Chore.starting_by(self, time: Time) -> Chore {
  if self is :lower(car, shelf, start) { :lower(car, shelf, min(start, time)) } else { self }
}

pub spec fn Chore.shelving(self) -> (CarNumber, ShelfNumber?) {
  match self {
    :park(car, shelf) => (car, shelf)
    :lower(car, shelf, _) => (car, shelf)
  }
}

// Each list is in the order that it's to be done.
pub data Work {
  pickups: List<Pickup>,
  chores: List<Chore>,
  puts_back: Bool = false,  // whether the last plan sent the car at the entrance back to its shelf
  has_old_raise: Bool = false,  // whether it had a lowering that doesn't go down
}

// A lowering has to take its car down, with one exception. An older version could plan to raise a
// car, so as to free its shelf, and a promise that it saved may depend on that. So while the last
// plan has such a move, the listed lowerings may be planned again whichever way they go, and the
// store's rule lets them through. A newly chosen shelf is always lower, so the exception ends with
// the first plan that has no such move.
pub fn Work.allows_lowering(self, from: Elevation, to: Elevation) -> Bool {
  to < from or @has_old_raise
}

// Whether every chore's shelf has been chosen.
pub spec fn Work.has_shelves(self) -> Bool {
  every chore in @chores { chore is not :park(_, none) }
}

// The work names a car or a shelf that isn't where it needs to be.
pub data Unplannable {}

pub fn Work.new(pickups: [Pickup], planned: [Movement]) -> Work {
  claim result.chores.map(chore => chore.shelving()) == shelvings(planned)
  claim result.has_shelves() and result.pickups == pickups

  var chores = List<Chore>()
  for at, step in planned {
    invariant chores.map(chore => chore.shelving()) == shelvings(planned[..at])

    match step.action {
      :park(car, to) => chores.push(:park(car, to))
      :lower(car, _, to) => chores.push(:lower(car, to, step.start))
      :empty | :fetch(_, _) | :hand_over(_) | :put_back(_, _) => {}
    }
  }

  puts_back = planned.any(step => step.action is :put_back(_, _))
  has_old_raise = planned.any(step => step.action is :lower(_, _, _) and step.to >= step.from)
  Work { pickups, chores, puts_back, has_old_raise }
}

// The shelf that each booked car is to be lowered to.
pub fn Work.lowerings(self) -> Map<CarNumber, ShelfNumber> {
  var shelves = Map<CarNumber, ShelfNumber>()
  for chore in @chores {
    if chore is :lower(car, shelf, _) and @pickups.any(pickup => pickup.car == car) {
      shelves[car] = shelf
    }
  }

  shelves
}

pub fn Work.without_pickup(self, car: CarNumber) -> Work {
  claim if one_for_each_car(@pickups) { one_for_each_car(result.pickups) }

  Work { ..self, pickups: @pickups.filter(pickup => pickup.car != car) }
}

pub fn Work.without_parking(self, car: CarNumber) -> Work {
  Work {
    ..self,
    chores: @chores.filter(chore => not (chore is :park(parked, _) and parked == car)),
  }
}

pub fn Work.without_car(self, car: CarNumber) -> Work {
  Work { ..@without_pickup(car), chores: @chores.filter(chore => chore.car() != car) }
}
