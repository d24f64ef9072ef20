// Which shelves a car may be put on, as a plan goes along. A shelf that's only freed by a pickup
// doesn't count until the driver has left, so no plan depends on a driver turning up.
import ../layout { Height, Layout, ShelfNumber }
import ../lift { Elevation }
import ./work { Unplannable }

pub data Spot { number: ShelfNumber, elevation: Elevation, limit: Height }

pub fn spot_of(layout: Layout, number: ShelfNumber) -> Spot {
  shelf = layout.shelves.get(number) else panic("a car's shelf exists")
  Spot { number, elevation: shelf.elevation_mm, limit: shelf.max_height_mm }
}

pub type Vacancies {
  spots: List<Spot>,      // lowest first
  limits: List<Height>,   // those spots' limits, tallest first
  outside: List<Height>,  // the cars that have no shelf, tallest first
}

pub fn Vacancies.new(layout: Layout) -> Vacancies {
  taken = Set.of(layout.cars.filter_map((_, car) => car.shelf()))
  var spots = List<Spot>(), outside = List<Height>()
  for number, _ in layout.shelves {
    if not taken.has(number) { spots.push(spot_of(layout, number)) }
  }

  for _, car in layout.cars {
    if car.place is :outside { outside.push(car.height_mm) }
  }

  spots.sort_by(spot => (spot.elevation, spot.number))
  outside.sort_by(height => -height)
  Vacancies { limits: spots.map(spot => spot.limit).sorted_by(limit => -limit), spots, outside }
}

// The vacant shelves that fit a car, and that the cars outside can do without, lowest first. `from`
// is the shelf that the car would leave, or none if it's outside.
pub fn Vacancies.usable(self, height: Height, from: Spot?) -> List<Spot> {
  needed = @needed_by_others(height, from)
  var usable = copy @spots  // Most are usable, so this is quicker than growing a list.
  usable.retain(spot => spot.suits(height, needed))
  usable
}

// This shelf, if it's among the usable ones.
pub fn Vacancies.if_usable(self, shelf: ShelfNumber, height: Height, from: Spot?) -> Spot? {
  spot = try @spots.first_where(each => each.number == shelf)
  if spot.suits(height, @needed_by_others(height, from)) { spot } else { none }
}

fn Spot.suits(self, height: Height, needed: Height?) -> Bool {
  height <= @limit and not (needed is some(least) and @limit >= least)
}

// The height from which every shelf is needed for the other cars outside, as this one moves.
fn Vacancies.needed_by_others(self, height: Height, from: Spot?) -> Height? {
  var limits = copy @limits, others = copy @outside
  if from is some(spot) {
    add_one(edit limits, spot.limit)
  } else {
    remove_one(edit others, height)
  }

  needed_from(limits, others)
}

// Records a move to one of the usable shelves.
pub fn Vacancies.move_car(edit self, height: Height, from: Spot?, to: Spot) {
  @spots.retain(spot => spot != to)
  remove_one(edit @limits, to.limit)
  if from is some(left) {
    lower =
      @spots.partition_point(spot => (spot.elevation, spot.number) < (left.elevation, left.number))
    @spots.insert(lower, left)
    add_one(edit @limits, left.limit)
  } else {
    remove_one(edit @outside, height)
  }
}

// The least height at which there are only as many shelves as cars. Every shelf that's at least
// that tall is spoken for. Both lists have the tallest first.
fn needed_from(limits: [Height], heights: [Height]) -> Height? {
  for i, height in reverse heights {
    has_spare = limits.get(i + 1) is some(spare) and spare >= height
    if not has_spare { return height }
  }

  none
}

fn add_one(edit heights: List<Height>, height: Height) {
  heights.insert(heights.partition_point(other => other > height), height)
}

fn remove_one(edit heights: List<Height>, height: Height) {
  _ = heights.remove(heights.find(height) else fail Unplannable {})
}
