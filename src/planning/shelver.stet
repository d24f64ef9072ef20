// Gives cars their shelves, and keeps track of where each car is as a plan goes along.
//
// A car keeps its `own` shelf, which is the one that it was to have, if it still can. Otherwise it
// gets the best one that isn't reserved for another car. The caller says which are reserved.
import ../layout { CarNumber, Height, Layout, ShelfNumber }
import ../lift { Elevation }
import ../movement { Action, Time }
import ./vacancies { Spot, Vacancies, spot_of }
import ./work { Unplannable }

// A car's journey to a new shelf, from another or from outside. The planner says when it may start.
pub data Move { car: CarNumber, from: Spot?, to: Spot, not_before: Time = 0 }

pub fn Move.action(self) -> Action {
  if @from is some(from) { :lower(@car, from.number, @to.number) } else { :park(@car, @to.number) }
}

pub fn Move.origin(self) -> Elevation { @from?.elevation else 0 }

pub type Shelver {
  pub readonly layout: read Layout,  // as it is before the plan
  vacancies: Vacancies,
  moved_to: Map<CarNumber, Spot> = Map(),
}

pub fn Shelver.new(layout: Layout) -> Shelver { Shelver { layout, vacancies: Vacancies(layout) } }

// Where the car is at this point in the plan, or none if it's outside.
pub fn Shelver.spot(self, car: CarNumber) -> Spot? {
  @moved_to.get(car) else spot_of(@layout, try @layout.cars.get(car)?.shelf())
}

// A car that comes home goes as high as it can, which leaves the low shelves for departures.
pub fn Shelver.for_parking(
  self,
  car: CarNumber,
  own: ShelfNumber?,
  is_reserved: fn(ShelfNumber) -> Bool,
) -> Move? {
  if own is some(shelf) and @exactly(car, shelf) is some(move) { return move }
  from = @spot(car)
  Move { car, from, to: try @usable(car, from).last_where(spot => not is_reserved(spot.number)) }
}

// A car that's lowered goes as low as it can, and only ever to a shelf below the one that it's on.
pub fn Shelver.for_lowering(
  self,
  car: CarNumber,
  own: ShelfNumber?,
  is_reserved: fn(ShelfNumber) -> Bool,
) -> Move? {
  from = try @spot(car)
  var below = @usable(car, from)
  below.retain(spot => spot.elevation < from.elevation)
  to = below.first_where(spot => own == spot.number)
    else try below.first_where(spot => not is_reserved(spot.number))
  Move { car, from, to }
}

// This shelf or none, for a plan that has to do a chore just as it was listed.
pub fn Shelver.exactly(self, car: CarNumber, shelf: ShelfNumber) -> Move? {
  from = @spot(car)
  Move { car, from, to: try @vacancies.if_usable(shelf, @height_of(car), from) }
}

// The move has to be one that was chosen here, since the last was recorded.
pub fn Shelver.record(edit self, move: Move) {
  @vacancies.move_car(@height_of(move.car), move.from, move.to)
  @moved_to[move.car] = move.to
}

fn Shelver.usable(self, car: CarNumber, from: Spot?) -> List<Spot> {
  @vacancies.usable(@height_of(car), from)
}

fn Shelver.height_of(self, car: CarNumber) -> Height {
  @layout.cars.get(car)?.height_mm else fail Unplannable {}
}
