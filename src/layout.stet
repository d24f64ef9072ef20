// The tower's shelves, and where each car is.
import json { Json }
import server/store
import ./lift { Elevation }
import ./refusal { Refusal }

// A real tower has a few dozen for each lift.
pub const max_shelves = 200

pub type ShelfNumber = Int where 1 <= it <= 9_999

// The number on the tag that the attendant gives a car.
pub type CarNumber = Int where 1 <= it <= 9_999

// A car's height, in millimetres.
pub type Height = Int where 1 <= it <= 10_000

pub data Shelf { elevation_mm: Elevation, max_height_mm: Height }
pub Shelf is Json

pub type Place = outside | shelf(ShelfNumber)

pub data Car { height_mm: Height, place: Place }

// The shelf that no other car may use.
pub fn Car.shelf(self) -> ShelfNumber? {
  match @place {
    :outside => none
    :shelf(number) => number
  }
}

pub type Layout {
  pub readonly shelves: Map<ShelfNumber, Shelf> = Map(),
  pub readonly cars: Map<CarNumber, Car> = Map(),
}
  // A car's shelf exists, and the car fits on it.
  claim every _, car in @cars {
    if car.shelf() is some(number) {
      @shelves.get(number) is some(shelf) and car.height_mm <= shelf.max_height_mm
    }
  }
  // No two cars have the same shelf.
  // allow(slow-guard): a tower has no more cars than shelves, which are limited.
  claim every a, first in @cars {
    every b, second in @cars {
      a == b or first.shelf() is none or first.shelf() != second.shelf()
    }
  }

pub Layout is store.Row
pub Layout is Equal

pub fn Layout.new() -> Layout { Layout {} }

pub fn Layout.is_taken(self, shelf: ShelfNumber) -> Bool {
  @cars.any((_, car) => car.shelf() == shelf)
}

// Why a car of this height can't be put on the shelf.
fn Layout.shelf_refusal(self, number: ShelfNumber, height: Height) -> Refusal? {
  shelf = @shelves.get(number) else return :no_such_shelf
  if @is_taken(number) { return :shelf_taken }
  if height > shelf.max_height_mm { :too_tall } else { none }
}

// Whether every car that's outside could come home at once. If they can be stored at all, they can
// with the tallest car on the tallest vacant shelf, and so on down.
pub fn Layout.has_room_for_all(self) -> Bool {
  taken = Set.of(@cars.filter_map((_, car) => car.shelf()))
  var limits = List<Height>(), heights = List<Height>()
  for number, shelf in @shelves {
    if not taken.has(number) { limits.push(shelf.max_height_mm) }
  }

  for _, car in @cars {
    if car.place is :outside { heights.push(car.height_mm) }
  }

  limits.sort_by(limit => -limit)
  heights.sort_by(height => -height)
  heights.size <= limits.size and every i in 0..heights.size { heights[i] <= limits[i] }
}

pub fn Layout.set_shelf(edit self, number: ShelfNumber, shelf: Shelf) {
  if @shelves.get(number) == shelf { return }
  if @is_taken(number) { fail Refusal.shelf_taken }
  if not @shelves.has(number) and @shelves.size >= max_shelves { fail Refusal.too_many_shelves }
  @shelves[number] = shelf
}

pub fn Layout.remove_shelf(edit self, number: ShelfNumber) {
  if @is_taken(number) { fail Refusal.shelf_taken }
  if @shelves.swap_remove(number) is none { fail Refusal.no_such_shelf }
}

// `shelf` is for a car that's in the tower already.
pub fn Layout.add_car(edit self, number: CarNumber, height_mm: Height, shelf: ShelfNumber?) {
  if @cars.has(number) { fail Refusal.number_taken }
  if shelf is some(on) {
    if @shelf_refusal(on, height_mm) is some(refusal) { fail refusal }
    @cars[number] = Car { height_mm, place: :shelf(on) }
  } else {
    @cars[number] = Car { height_mm, place: :outside }
  }
}

pub fn Layout.remove_car(edit self, number: CarNumber) {
  if @cars.swap_remove(number) is none { fail Refusal.no_such_car }
}
