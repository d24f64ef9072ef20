// What the lift has to get done, before any of it is timed.
import ./layout { CarNumber, ShelfNumber }
import ./movement { Movement }
import ./pickup { Pickup }

// Putting a car on a shelf, which has no promised time and waits for a gap between pickups. The
// shelf is the one in the last plan, if there was one.
pub data Chore { car: CarNumber, shelf: ShelfNumber? }

// Each list is in the order that it's to be done.
pub data Work { pickups: List<Pickup>, chores: List<Chore> }

pub fn Work.new(pickups: [Pickup], planned: [Movement]) -> Work {
  chores = planned.filter_map(step => match step.action {
    :park(car, to) => Chore { car, shelf: to }
    :empty | :fetch(_, _) | :hand_over(_) | :put_back(_, _) | :lower(_, _, _) => none
  })

  Work { pickups, chores }
}

pub fn Work.without_pickup(self, car: CarNumber) -> Work {
  Work { ..self, pickups: @pickups.filter(pickup => pickup.car != car) }
}

pub fn Work.without_car(self, car: CarNumber) -> Work {
  Work { ..@without_pickup(car), chores: @chores.filter(chore => chore.car != car) }
}
