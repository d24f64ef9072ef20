// What clients are sent. These have their own types, so that a stored field is never sent by
// accident.
import json { Json }
import time
import ./access { Permit }
import ./calendar { japan_offset_minutes }
import ./layout { CarNumber, ShelfNumber }
import ./lift { Lift }
import ./movement { Movement, Time }
import ./pickup { Pickup }
import ./routine { Routine, Week }
import ./tower { Tower }

fn japan_time(at: Time) -> Text {
  time.Timestamp.of(Moment.from_seconds(at)).format_with_offset(japan_offset_minutes)
}

expect japan_time(0) == "1970-01-01T09:00:00+09:00"

data ShelfView { number: ShelfNumber, elevation_mm: Int, max_height_mm: Int, car: CarNumber? }

pub data TowerView { lift: Lift, shelves: List<ShelfView> }
pub TowerView is Json

pub fn of_tower(tower: Tower) -> TowerView {
  holders = Map.of_pairs(tower.layout.cars.filter_map((number, car) => (try car.shelf(), number)))
  shelves = tower.layout.shelves.map((number, shelf) => ShelfView {
    number,
    elevation_mm: shelf.elevation_mm,
    max_height_mm: shelf.max_height_mm,
    car: holders.get(number),
  })

  TowerView { lift: tower.timetable.lift, shelves: shelves.sorted_by(shelf => shelf.number) }
}

data PickupView { car: CarNumber, wanted: Text, promised: Text, from_routine: Bool? }

fn of_pickup(pickup: Pickup) -> PickupView {
  PickupView {
    car: pickup.car,
    wanted: japan_time(pickup.wanted),
    promised: japan_time(pickup.promised),
    from_routine: if pickup.from_routine { true } else { none },
  }
}

data MovementView {
  action: Text,
  car: CarNumber?,
  from_shelf: ShelfNumber?,
  to_shelf: ShelfNumber?,
  from_mm: Int,
  to_mm: Int,
  start: Text,
  end: Text,
}

fn of_movement(step: Movement) -> MovementView {
  (action, from_shelf, to_shelf): (Str, ShelfNumber?, ShelfNumber?) = match step.action {
    :empty => ("empty", none, none)
    :fetch(_, from) => ("fetch", from, none)
    :hand_over(_) => ("hand_over", none, none)
    :put_back(_, to) => ("put_back", none, to)
    :park(_, to) => ("park", none, to)
    :lower(_, from, to) => ("lower", from, to)
  }

  MovementView {
    action,
    car: step.action.car(),
    from_shelf,
    to_shelf,
    from_mm: step.from,
    to_mm: step.to,
    start: japan_time(step.start),
    end: japan_time(step.end),
  }
}

pub data ScheduleView {
  now: Text,
  plan_discarded_at: Text?,
  pickups: List<PickupView>,
  movements: List<MovementView>,
}

pub ScheduleView is Json

pub fn of_schedule(tower: Tower) -> ScheduleView {
  ScheduleView {
    now: japan_time(tower.now),
    plan_discarded_at: tower.plan_discarded_at.map(at => japan_time(at)),
    pickups: tower.pickups.map(pickup => of_pickup(pickup)),
    movements: tower.movements().map(step => of_movement(step)),
  }
}

data RoutineView { times: Week, skip: List<time.Date> }

fn of_routine(routine: Routine, now: Time) -> RoutineView {
  RoutineView {
    times: routine.times,
    skip: routine.tidied(now).skip.map(day => time.Date.from_day_number(day)),
  }
}

type Whereabouts = away | waiting | shelf | lift | entrance

// A resident sees this, so it has nothing about any other car.
pub data CarView {
  number: CarNumber,
  resident: Text?,
  height_mm: Int,
  extra_seconds: Int?,
  place: Whereabouts,
  shelf: ShelfNumber?,
  pickup: PickupView?,
  missed_pickup: Text?,
  routine: RoutineView?,
  movements: List<MovementView>,
}

pub CarView is Json

pub fn of_car(tower: Tower, permit: Permit, take resident: Text?) -> CarView {
  claim result.number == permit.car
  claim if result.pickup is some(pickup) { pickup.car == permit.car }
  claim every step in result.movements { step.car == permit.car }

  number = permit.car
  car = tower.layout.cars.get(number) else panic("a car that has an owner is registered")
  place: Whereabouts = match car.place {
    _ if tower.is_moving(number) => :lift
    :outside => if tower.is_waiting(number) { :waiting } else { :away }
    :shelf(_) => :shelf
    :entrance(_) => :entrance
  }

  CarView {
    number,
    resident,
    height_mm: car.height_mm,
    extra_seconds: if car.extra_seconds > 0 { car.extra_seconds } else { none },
    place,
    shelf: if place is :shelf { car.shelf() } else { none },
    pickup: tower.pickup(number).map(pickup => of_pickup(pickup)),
    missed_pickup: tower.missed.get(number).map(at => japan_time(at)),
    routine: tower.routines.get(number).map(routine => of_routine(routine, tower.now)),
    movements: tower.movements()
      .filter(step => step.action.car() == number)
      .map(step => of_movement(step)),
  }
}
