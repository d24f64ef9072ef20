// Finds shelves for a list of chores that may no longer fit, because one has been dropped or moved,
// or a car isn't where it was thought to be. A chore keeps its shelf if it can.
import ./layout { CarNumber, Height, Layout, ShelfNumber }
import ./vacancies { Spot, Vacancies, spot_of }
import ./work { Chore, Unplannable }

// A lowering that has no shelf to go down to is dropped. A car in the queue waits for the lowerings
// if they need every shelf that it could have, unless it's the one that `cannot_wait`.
pub fn refit(layout: Layout, chores: [Chore], cannot_wait: CarNumber? = none) -> List<Chore> {
  claim if succeeds {
    every chore in result { chore is not :park(_, none) }
  }

  var fitter = Fitter { layout, vacancies: Vacancies(layout), left: copy chores }
  while fitter.left.first() is some(next) {
    waits = next is :park(car, _) and car != cannot_wait and fitter.spare_shelf(next) is none
    at = if waits {
      fitter.left.find_where(chore => chore is :lower(_, _, _)) else 0
    } else {
      0
    }

    fitter.fit(fitter.left.remove(at))
  }

  fitter.fitted
}

type Fitter {
  layout: read Layout,
  vacancies: Vacancies,
  moved_to: Map<CarNumber, Spot> = Map(),
  left: List<Chore>,
  fitted: List<Chore> = [],
}

fn Fitter.fit(edit self, chore: Chore) {
  (car, spare) = (chore.car(), @spare_shelf(chore))
  to = match chore {
    :park(_, _) => spare else @usable(car).last() else fail Unplannable {}
    :lower(_, _, _) => spare else return
  }

  @vacancies.move_car(@height_of(car), @spot(car), to)
  @moved_to[car] = to
  @fitted.push(chore.to_shelf(to.number))
}

// The chore's own shelf, or else the best one that no later lowering has.
fn Fitter.spare_shelf(self, chore: Chore) -> Spot? {
  usable = @usable(chore.car())
  match chore {
    :park(_, own) => usable.first_where(spot => own == spot.number)
      else usable.last_where(spot => not @is_kept(spot.number))
    :lower(car, own, _) => {
      from = try @spot(car)
      below = usable.filter(spot => spot.elevation < from.elevation)
      below.first_where(spot => own == spot.number)
        else below.first_where(spot => not @is_kept(spot.number))
    }
  }
}

fn Fitter.is_kept(self, shelf: ShelfNumber) -> Bool {
  @left.any(chore => chore is :lower(_, to, _) and to == shelf)
}

fn Fitter.usable(self, car: CarNumber) -> List<Spot> {
  @vacancies.usable(@height_of(car), @spot(car))
}

fn Fitter.height_of(self, car: CarNumber) -> Height {
  @layout.cars.get(car)?.height_mm else fail Unplannable {}
}

fn Fitter.spot(self, car: CarNumber) -> Spot? {
  @moved_to.get(car) else spot_of(@layout, try @layout.cars.get(car)?.shelf())
}
