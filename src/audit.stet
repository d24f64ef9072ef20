// Checks a timetable by acting it out. It shares nothing with the code that chooses the movements,
// so that a mistake there is caught here before it's saved.
import ./layout { Layout, ShelfNumber }
import ./lift { Elevation }
import ./movement { Movement }
import ./pickup { Pickup }

// Whether the lift can make these movements in turn, always leaving a shelf for each car that's
// out, and no car at the entrance when it's done.
pub fn is_possible(start: Layout, movements: [Movement]) -> Bool {
  var layout = copy start
  if not layout.has_room_for_all() { return false }
  for step in movements {
    if not (has_true_ends(layout, step) and layout.apply(step.action)) { return false }
    if not layout.has_room_for_all() { return false }
  }

  layout.car_at_entrance() is none
}

// Whether the movement was timed for the places that it really goes between.
fn has_true_ends(layout: Layout, step: Movement) -> Bool {
  match step.action {
    :empty => true
    :hand_over(_) => step.from == 0 and step.to == 0
    :fetch(_, from) => is_at(layout, from, step.from) and step.to == 0
    :put_back(_, to) | :park(_, to) => step.from == 0 and is_at(layout, to, step.to)
    :lower(_, from, to) => is_at(layout, from, step.from) and is_at(layout, to, step.to)
  }
}

fn is_at(layout: Layout, shelf: ShelfNumber, elevation: Elevation) -> Bool {
  layout.shelves.get(shelf)?.elevation_mm == elevation
}

// Whether each booked car is handed over at its promised time, and no other car is.
pub fn keeps_promises(movements: [Movement], pickups: [Pickup]) -> Bool {
  handed_over = movements.filter_map(step => {
    :hand_over(car) = step.action else return none
    (car, step.start)
  })

  handed_over == pickups.map(pickup => (pickup.car, pickup.promised))
}
