import ./movement { Action }
import ./samples { sample_shelf, sedan }

// Sedans 1 and 2 are on shelves 3 and 4. Minivan 3 is out, and fits only shelf 1. Shelf 2 is spare.
fn start() -> Layout {
  var layout = Layout()
  layout.set_shelf(1, sample_shelf(1, 2_000))
  for level in 2..=4 { layout.set_shelf(level, sample_shelf(level)) }
  layout.add_car(1, sedan, 3)
  layout.add_car(2, sedan, 4)
  layout.add_car(3, 2_000, none)
  layout
}

fn step(action: Action, from_level: Int, to_level: Int) -> Movement {
  Movement { action, from: 2_000 * from_level, to: 2_000 * to_level, start: 100, end: 200 }
}

test "fair movements pass" {
  movements = [
    step(:park(3, 1), 0, 1),
    step(:lower(2, 4, 2), 4, 2),
    step(:fetch(1, 3), 3, 0),
    step(:put_back(1, 3), 0, 3),
    step(:empty, 3, 2),
    step(:fetch(2, 2), 2, 0),
    step(:hand_over(2), 0, 0),
  ]

  expect is_possible(start(), movements) and lowerings_go_down(movements)
}

test "a car can't go to a shelf that's taken, too low, missing or needed for a car that's out" {
  expect not is_possible(start(), [step(:lower(2, 4, 3), 4, 3)])
  expect not is_possible(start(), [step(:park(3, 2), 0, 2)])
  expect not is_possible(start(), [step(:lower(2, 4, 5), 4, 5)])
  expect not is_possible(start(), [step(:lower(2, 4, 1), 4, 1), step(:lower(2, 1, 4), 1, 4)])
}

test "a car can't be taken from where it isn't" {
  expect not is_possible(start(), [step(:fetch(1, 4), 4, 0), step(:hand_over(1), 0, 0)])
  expect not is_possible(start(), [step(:lower(1, 4, 2), 4, 2)])
  expect not is_possible(start(), [step(:hand_over(1), 0, 0)])
  expect not is_possible(start(), [step(:put_back(1, 3), 0, 3)])
  expect not is_possible(start(), [step(:park(1, 2), 0, 2)])
}

test "the lift does nothing else until it's rid of the car that it fetched" {
  (fetch, hand_over) = (step(:fetch(1, 3), 3, 0), step(:hand_over(1), 0, 0))
  expect not is_possible(start(), [fetch])
  expect not is_possible(start(), [fetch, step(:empty, 0, 1), hand_over])
  expect not is_possible(start(), [fetch, step(:park(3, 1), 0, 1), hand_over])
}

test "no movement may depend on a driver having come" {
  pickup: List<Movement> = [step(:fetch(1, 3), 3, 0), step(:hand_over(1), 0, 0)]
  expect is_possible(start(), pickup + [step(:lower(2, 4, 2), 4, 2)])
  expect not is_possible(start(), pickup + [step(:lower(2, 4, 3), 4, 3)])
  expect not is_possible(start(), pickup + [step(:park(1, 2), 0, 2)])
  expect not is_possible(start(), pickup + pickup)
}

test "a movement has to be timed for its real journey" {
  expect not is_possible(start(), [step(:fetch(1, 3), 1, 0), step(:hand_over(1), 0, 0)])
  expect not is_possible(start(), [step(:fetch(1, 3), 3, 1), step(:hand_over(1), 0, 0)])
  expect not is_possible(start(), [step(:fetch(1, 3), 3, 0), step(:hand_over(1), 1, 1)])
  expect not is_possible(start(), [step(:park(3, 1), 0, 0)])
  expect not is_possible(start(), [step(:lower(2, 4, 2), 4, 4)])
}

test "a promise is kept only by handing over that car at that time" {
  movements = [step(:fetch(1, 3), 3, 0), step(:hand_over(1), 0, 0)]
  expect keeps_promises(movements, [Pickup { car: 1, wanted: 0, promised: 100 }])
  expect not keeps_promises(movements, [Pickup { car: 1, wanted: 0, promised: 99 }])
  expect not keeps_promises(movements, [Pickup { car: 2, wanted: 0, promised: 100 }])
  expect not keeps_promises(movements, [])
}

test "only a handover may have started, and it has to last until now" {
  (fetch, hand_over) = (step(:fetch(1, 3), 3, 0), step(:hand_over(1), 0, 0))
  expect is_up_to_date([fetch], 100) and not is_up_to_date([fetch], 101)
  expect is_up_to_date([hand_over], 200) and not is_up_to_date([hand_over], 201)
}

// The plain version: makes every movement, and looks for room after each. A car whose driver
// doesn't come is put back instead.
fn works_out(start: Layout, movements: [Movement], comes: fn(CarNumber) -> Bool) -> Bool {
  var layout = copy start
  for each_step in movements {
    action: Action = match each_step.action {
      :hand_over(car) if not comes(car) =>
        :put_back(car, layout.cars.get(car)?.shelf() else return false)
      else => each_step.action
    }

    if not (layout.apply(action) and layout.has_room_for_all()) { return false }
  }

  layout.car_at_entrance() is none
}

// Each job is a pickup from a shelf, a parking or a lowering. Shelf n is on level n.
fn every_job() -> List<List<Movement>> {
  var jobs = List<List<Movement>>()
  for car in 1..=3 {
    for shelf in 1..=4 {
      jobs.push([step(:fetch(car, shelf), shelf, 0), step(:hand_over(car), 0, 0)])
      jobs.push([step(:park(car, shelf), 0, shelf)])
      for to in 1..=4 { jobs.push([step(:lower(car, shelf, to), shelf, to)]) }
    }
  }

  jobs
}

test "three jobs pass just when they work out whichever drivers come" {
  var layout = copy start()
  if each(false, true) { layout.set_shelf(2, sample_shelf(2, 2_000)) }
  jobs = every_job()
  for first in jobs.filter(job => works_out(layout, job, _ => true)) {
    for second in jobs {
      for third in jobs {
        movements = first + second + third
        expect is_possible(layout, movements) == [0, 1, 2, 3, 4, 5, 6, 7].all(drivers => {
          works_out(layout, movements, car => ((drivers >> (car - 1)) & 1) == 1)
        })
      }
    }
  }
}
