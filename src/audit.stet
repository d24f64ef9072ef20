// Checks a timetable by acting it out. It shares nothing with the code that chooses the movements,
// so that a mistake there is caught here before it's saved.
import ./layout { CarNumber, Layout, ShelfNumber }
import ./lift { Elevation }
import ./movement { Movement, Time }
import ./pickup { Pickup }

// Whether the lift can make these movements in turn, always leaving a shelf for each car that's
// out, and no car at the entrance when it's done. That mustn't depend on any driver turning up, so
// a car that's handed over is acted out as keeping its shelf, and isn't moved again.
pub fn is_possible(start: Layout, movements: [Movement]) -> Bool {
  var layout = copy start, handed_over = Set<CarNumber>()
  if not layout.has_room_for_all() { return false }
  for step in movements {
    if not has_true_ends(layout, step) { return false }
    if step.action.car() is some(car) and handed_over.has(car) { return false }
    is_made = match step.action {
      :hand_over(car) => {
        handed_over.add(car)
        layout.cars.get(car)?.shelf() is some(own) and layout.apply(:put_back(car, own))
      }

      // Only these change who has which shelf.
      :park(_, _) | :lower(_, _, _) => layout.apply(step.action) and layout.has_room_for_all()
      :empty | :fetch(_, _) | :put_back(_, _) => layout.apply(step.action)
    }

    if not is_made { return false }
  }

  layout.car_at_entrance() is none
}

// Whether the movement was timed for the places that it really goes between.
fn has_true_ends(layout: Layout, step: Movement) -> Bool {
  match step.action {
    :empty => true
    :hand_over(_) => step.from == 0 and step.to == 0
    :fetch(_, from) => is_at(layout, from, step.from) and step.to == 0
    :put_back(_, to) | :park(_, to) => step.from == 0 and is_at(layout, to, step.to)
    :lower(_, from, to) => is_at(layout, from, step.from) and is_at(layout, to, step.to)
  }
}

fn is_at(layout: Layout, shelf: ShelfNumber, elevation: Elevation) -> Bool {
  layout.shelves.get(shelf)?.elevation_mm == elevation
}

// Whether every lowering takes its car down.
pub fn lowerings_go_down(movements: [Movement]) -> Bool {
  movements.all(step => step.action is not :lower(_, _, _) or step.to < step.from)
}

// Whether each booked car is handed over at its promised time, and no other car is.
pub fn keeps_promises(movements: [Movement], pickups: [Pickup]) -> Bool {
  handed_over = movements.filter_map(step => {
    :hand_over(car) = step.action else return none
    (car, step.start)
  })

  handed_over == pickups.map(pickup => (pickup.car, pickup.promised))
}

// Whether the lift is asked for nothing at a time that has passed. A handover that has started is
// still listed, since it lasts until its driver leaves.
pub fn is_up_to_date(movements: [Movement], now: Time) -> Bool {
  movements.all(step => step.start >= now or (step.action is :hand_over(_) and step.end >= now))
}
