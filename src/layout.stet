// The tower's shelves, and where each car is.
import json { Json }
import server/store
import ./lift { Elevation, ExtraSeconds }
import ./movement { Action }
import ./refusal { Refusal }

// A real tower has a few dozen for each lift.
pub const max_shelves = 200

pub type ShelfNumber = Int where 1 <= it <= 9_999

// The number on the tag that the attendant gives a car.
pub type CarNumber = Int where 1 <= it <= 9_999

// A car's height, in millimetres.
pub type Height = Int where 1 <= it <= 10_000

pub data Shelf { elevation_mm: Elevation, max_height_mm: Height }
pub Shelf is Json

// A car that has been fetched keeps its shelf until it's driven away, so it can always be put back.
pub type Place = outside | shelf(ShelfNumber) | entrance(from: ShelfNumber)

pub data Car { height_mm: Height, place: Place, extra_seconds: ExtraSeconds = 0 }

// The shelf that no other car may use.
pub fn Car.shelf(self) -> ShelfNumber? {
  match @place {
    :outside => none
    :shelf(number) | :entrance(number) => number
  }
}

// What's really so of a car. It keeps its height if none is given.
pub data Correction { height_mm: Height? = none, place: RealPlace = :as_recorded }

pub type RealPlace = as_recorded | away | shelf(ShelfNumber)

pub type Layout {
  pub readonly shelves: Map<ShelfNumber, Shelf> = Map(),
  pub readonly cars: Map<CarNumber, Car> = Map(),
}
  // A car's shelf exists, and the car fits on it.
  claim every _, car in @cars {
    if car.shelf() is some(number) {
      @shelves.get(number) is some(shelf) and car.height_mm <= shelf.max_height_mm
    }
  }
  // No two cars have the same shelf.
  // allow(slow-guard): a tower has no more cars than shelves, which are limited.
  claim every a, first in @cars {
    every b, second in @cars {
      a == b or first.shelf() is none or first.shelf() != second.shelf()
    }
  }
  // The entrance holds one car.
  // allow(slow-guard): as above.
  claim every a, first in @cars {
    every b, second in @cars {
      a == b or first.place is not :entrance(_) or second.place is not :entrance(_)
    }
  }

pub Layout is store.Row
pub Layout is Equal

pub fn Layout.new() -> Layout { Layout {} }

pub fn Layout.is_taken(self, shelf: ShelfNumber) -> Bool {
  @cars.any((_, car) => car.shelf() == shelf)
}

// Whether the car has a shelf, as it still does at the entrance.
pub fn Layout.is_stored(self, car: CarNumber) -> Bool { @cars.get(car)?.shelf() is not none }

pub fn Layout.extra_seconds(self, car: CarNumber) -> ExtraSeconds {
  @cars.get(car)?.extra_seconds else 0
}

pub spec fn Layout.has_extra_time_of(self, was: Layout, except: CarNumber?) -> Bool {
  every car: CarNumber {
    car == except or @extra_seconds(car) == was.extra_seconds(car)
  }
}

// The car that's at the entrance. It's standing on the lift.
pub fn Layout.car_at_entrance(self) -> CarNumber? {
  claim every number, car in @cars { (result == number) == (car.place is :entrance(_)) }
  claim if result is some(number) { @cars.has(number) }

  for number, car in @cars {
    if car.place is :entrance(_) { return number }
  }

  none
}

// Why a car of this height can't be put on the shelf. Its `own` shelf doesn't count as taken.
fn Layout.shelf_refusal(
  self,
  number: ShelfNumber,
  height: Height,
  own: ShelfNumber? = none,
) -> Refusal? {
  shelf = @shelves.get(number) else return :no_such_shelf
  if own != number and @is_taken(number) { return :shelf_taken }
  if height > shelf.max_height_mm { :too_tall } else { none }
}

// Whether every car that's outside could come home at once. If they can be stored at all, they can
// with the tallest car on the tallest vacant shelf, and so on down.
pub fn Layout.has_room_for_all(self) -> Bool {
  taken = Set.of(@cars.filter_map((_, car) => car.shelf()))
  var limits = List<Height>(), heights = List<Height>()
  for number, shelf in @shelves {
    if not taken.has(number) { limits.push(shelf.max_height_mm) }
  }

  for _, car in @cars {
    if car.place is :outside { heights.push(car.height_mm) }
  }

  limits.sort_by(limit => -limit)
  heights.sort_by(height => -height)
  heights.size <= limits.size and every i in 0..heights.size { heights[i] <= limits[i] }
}

pub fn Layout.set_shelf(edit self, number: ShelfNumber, shelf: Shelf) {
  if @shelves.get(number) == shelf { return }
  if @is_taken(number) { fail Refusal.shelf_taken }
  if not @shelves.has(number) and @shelves.size >= max_shelves { fail Refusal.too_many_shelves }
  @shelves[number] = shelf
}

pub fn Layout.remove_shelf(edit self, number: ShelfNumber) {
  if @is_taken(number) { fail Refusal.shelf_taken }
  if @shelves.swap_remove(number) is none { fail Refusal.no_such_shelf }
}

// `shelf` is for a car that's in the tower already.
pub fn Layout.add_car(edit self, number: CarNumber, height_mm: Height, shelf: ShelfNumber?) {
  if @cars.has(number) { fail Refusal.number_taken }
  if shelf is some(on) {
    if @shelf_refusal(on, height_mm) is some(refusal) { fail refusal }
    @cars[number] = Car { height_mm, place: :shelf(on) }
  } else {
    @cars[number] = Car { height_mm, place: :outside }
  }
}

pub fn Layout.remove_car(edit self, number: CarNumber) {
  if @cars.swap_remove(number) is none { fail Refusal.no_such_car }
}

// The lift has no part in this.
pub fn Layout.correct_car(edit self, number: CarNumber, correction: Correction) {
  claim if succeeds {
    @is_corrected_from(old self, number, correction)
  } else {
    identical(self, old self)
  }

  was = @cars.get(number) else fail Refusal.no_such_car
  place: Place = match correction.place {
    :as_recorded => was.place
    :away => :outside
    :shelf(on) => :shelf(on)
  }

  car = Car { ..was, height_mm: correction.height_mm else was.height_mm, place }
  if car.shelf() is some(on)
      and @shelf_refusal(on, car.height_mm, own: was.shelf()) is some(refusal) {
    fail refusal
  }

  @cars[number] = car
}

// The car has the height and the place that were given, and all else is as it was.
pub spec fn Layout.is_corrected_from(
  self,
  was: Layout,
  number: CarNumber,
  correction: Correction,
) -> Bool {
  @shelves == was.shelves
    and (every other: CarNumber { other == number or @cars.get(other) == was.cars.get(other) })
    and was.cars.get(number) is some(before)
    and @cars.get(number) is some(after)
    and after.height_mm == (correction.height_mm else before.height_mm)
    and after.extra_seconds == before.extra_seconds
    and match correction.place {
      :as_recorded => after.place == before.place
      :away => after.place is :outside
      :shelf(on) => after.place == :shelf(on)
    }
}

pub fn Layout.set_extra_time(edit self, number: CarNumber, extra_seconds: ExtraSeconds) {
  car = @cars.get(number) else fail Refusal.no_such_car
  @cars[number] = Car { ..car, extra_seconds }
}

// Moves a car as the action says. Returns false, and changes nothing, if that can't be done.
pub fn Layout.apply(edit self, action: Action) -> Bool {
  // No car appears, vanishes or changes its height, and only the one that's carried moves.
  claim every number: CarNumber {
    @cars.get(number)?.height_mm == (old @cars).get(number)?.height_mm
  }

  claim every number: CarNumber {
    if not result or action.car() != number { @cars.get(number) == (old @cars).get(number) }
  }

  if @cars.any((number, car) => car.place is :entrance(_) and action.car() != number) {
    return false
  }

  number = action.car() else return true
  car = @cars.get(number) else return false
  place = @place_after(car, action) else return false
  @cars[number] = Car { ..car, place }
  true
}

fn Layout.place_after(self, car: Car, action: Action) -> Place? {
  match (car.place, action) {
    (:shelf(on), :fetch(_, from)) if on == from => :entrance(on)
    (:entrance(_), :hand_over(_)) => :outside
    (:entrance(from), :put_back(_, to)) if from == to => :shelf(to)
    (:outside, :park(_, to)) if @shelf_refusal(to, car.height_mm) is none => :shelf(to)
    (:shelf(on), :lower(_, from, to)) if on == from and @shelf_refusal(to, car.height_mm) is none =>
      :shelf(to)
    else => none
  }
}
