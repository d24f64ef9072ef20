// Gives cars their shelves, and keeps track of where each car is as a plan goes along.
//
// A car keeps its `own` shelf, which is the one that it was to have, if it still can. Otherwise it
// gets the best one that isn't reserved for another car. The caller says which are reserved.
import ../layout { CarNumber, Height, Layout, ShelfNumber }
import ./vacancies { Spot, Vacancies, spot_of }
import ./work { Unplannable }

pub type Shelver {
  pub readonly layout: read Layout,  // as it is before the plan
  vacancies: Vacancies,
  moved_to: Map<CarNumber, Spot> = Map(),
}

pub fn Shelver.new(layout: Layout) -> Shelver { Shelver { layout, vacancies: Vacancies(layout) } }

// Where the car is at this point in the plan, or none if it's outside.
pub fn Shelver.spot(self, car: CarNumber) -> Spot? {
  @moved_to.get(car) else spot_of(@layout, try @layout.cars.get(car)?.shelf())
}

// A car that comes home goes as high as it can, which leaves the low shelves for departures.
pub fn Shelver.for_parking(
  self,
  car: CarNumber,
  own: ShelfNumber?,
  is_reserved: fn(ShelfNumber) -> Bool,
) -> Spot? {
  usable = @usable(car, @spot(car))
  usable.first_where(spot => own == spot.number)
    else usable.last_where(spot => not is_reserved(spot.number))
}

// A car that's lowered goes as low as it can, and only ever to a shelf below the one that it's on.
pub fn Shelver.for_lowering(
  self,
  car: CarNumber,
  own: ShelfNumber?,
  is_reserved: fn(ShelfNumber) -> Bool,
) -> Spot? {
  from = try @spot(car)
  var below = @usable(car, from)
  below.retain(spot => spot.elevation < from.elevation)
  below.first_where(spot => own == spot.number)
    else below.first_where(spot => not is_reserved(spot.number))
}

// This shelf or none, for a plan that has to do a chore just as it was listed.
pub fn Shelver.exactly(self, car: CarNumber, shelf: ShelfNumber) -> Spot? {
  @usable(car, @spot(car)).first_where(spot => spot.number == shelf)
}

// Records a move to a shelf that was chosen here.
pub fn Shelver.move_car(edit self, car: CarNumber, to: Spot) {
  @vacancies.move_car(@height_of(car), @spot(car), to)
  @moved_to[car] = to
}

fn Shelver.usable(self, car: CarNumber, from: Spot?) -> List<Spot> {
  @vacancies.usable(@height_of(car), from)
}

fn Shelver.height_of(self, car: CarNumber) -> Height {
  @layout.cars.get(car)?.height_mm else fail Unplannable {}
}
