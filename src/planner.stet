// Chooses the lift's movements for pickups that are already in order, and fits the chores into the
// gaps between them. audit.stet checks whatever is chosen here before it's saved.
import ./layout { CarNumber, Height, Layout }
import ./movement { Action, Time }
import ./pickup { Pickup }
import ./timetable { Timetable }
import ./vacancies { Spot, Vacancies, spot_of }
import ./work { Chore, Work }

// How to choose shelves, from the most preferred way to the least. Choosing them again may miss a
// promise that the last plan kept, so `as_before` keeps to that plan's.
pub type Strategy = afresh | as_before

// The pickups are the ones that were asked for, in the same order. A promise that couldn't be kept
// has been moved to the earliest time that can.
pub data Plan { timetable: Timetable, pickups: List<Pickup> }

// By how many seconds, in all, the plan misses these promises.
pub fn Plan.delay(self, promises: [Pickup]) -> Int {
  @pickups.sum(pickup => pickup.promised) - promises.sum(pickup => pickup.promised)
}

// `start` is an empty timetable, which says where and when the lift is free. Returns none if the
// strategy is `as_before`, and the attendant has since made one of its shelves unusable.
pub fn plan(
  layout: Layout,
  take start: Timetable,
  now: Time,
  work: Work,
  strategy: Strategy,
) -> Plan? {
  var planner = Planner { layout, timetable: start, vacancies: Vacancies(layout) }
  planner.chores = match strategy {
    :afresh => work.chores.map(chore => Chore { ..chore, shelf: none })
    :as_before => work.chores
  }

  // A driver who is overdue holds the lift until now. The others are planned as if they left now.
  if layout.car_at_entrance() is not none { planner.hand_over(work.pickups[0]) }
  planner.timetable.hold_until(now)

  for pickup in work.pickups[planner.served.size..] {
    planner.do_chores(before: pickup) catch UnusableShelf {} { return none }
    planner.fetch(pickup)
    planner.hand_over(pickup)
  }

  planner.do_chores(before: none) catch UnusableShelf {} { return none }
  Plan { timetable: planner.timetable, pickups: planner.served }
}

type UnusableShelf {}

type Planner {
  layout: read Layout,
  timetable: Timetable,
  vacancies: Vacancies,
  moved_to: Map<CarNumber, Spot> = Map(),  // the cars that this plan has put on a new shelf
  chores: List<Chore> = [],                // those that are still to do
  served: List<Pickup> = [],
}

fn Planner.height_of(self, car: CarNumber) -> Height {
  @layout.cars.get(car)?.height_mm else panic("only a registered car has work")
}

// Where the car is at this point in the plan, or none if it's outside.
fn Planner.spot(self, car: CarNumber) -> Spot? {
  @moved_to.get(car) else spot_of(@layout, try @layout.cars.get(car)?.shelf())
}

// Pickups

fn Planner.booked_spot(self, car: CarNumber) -> Spot {
  @spot(car) else panic("a booked car is parked before it's fetched")
}

fn Planner.fetch_seconds(self, car: CarNumber, from: Spot) -> Int {
  Action.fetch(car, from.number).seconds(@timetable.lift, from.elevation, 0)
}

// The car comes down just in time, since the lift can do nothing else while it's at the entrance.
fn Planner.fetch(edit self, pickup: Pickup) {
  from = @booked_spot(pickup.car)
  not_before = pickup.promised - @fetch_seconds(pickup.car, from)
  @timetable.add(:fetch(pickup.car, from.number), from.elevation, 0, not_before)
}

fn Planner.hand_over(edit self, pickup: Pickup) {
  promised = max(pickup.promised, @timetable.free_at())
  @timetable.add(:hand_over(pickup.car), 0, 0, not_before: promised)
  @served.push(Pickup { ..pickup, promised })
}

// Chores

// A car's journey to a new shelf.
data Move { car: CarNumber, to: Spot }

fn Move.action(self) -> Action { :park(@car, @to.number) }

// Does as many chores as there's time for. They stay in order, so the pickup has to wait for all of
// them up to its own car's.
fn Planner.do_chores(edit self, before: Pickup?) {
  while @chores.first() is some(chore) {
    move = @move_for(chore) else fail UnusableShelf {}
    if before is some(next)
        and not @chores.any(each => each.car == next.car)
        and not @leaves_time_for(next, move) {
      return
    }

    @make(move)
    _ = @chores.remove(0)
  }
}

// A car that comes home goes as high as it can, which leaves the low shelves for departures.
fn Planner.move_for(self, chore: Chore) -> Move? {
  usable = @vacancies.usable(@height_of(chore.car), @spot(chore.car))
  to = try usable.last_where(spot => chore.shelf is none or chore.shelf == spot.number)
  Move { car: chore.car, to }
}

fn Planner.end_of(self, move: Move) -> Int {
  @timetable.arrival_at(0) + move.action().seconds(@timetable.lift, 0, move.to.elevation)
}

// Whether the next pickup would still be on time after this move.
fn Planner.leaves_time_for(self, next: Pickup, move: Move) -> Bool {
  from = @booked_spot(next.car)
  empty_seconds = Action.empty.seconds(@timetable.lift, move.to.elevation, from.elevation)
  @end_of(move) + empty_seconds + @fetch_seconds(next.car, from) <= next.promised
}

fn Planner.make(edit self, move: Move) {
  @timetable.add(move.action(), 0, move.to.elevation, not_before: 0)
  @vacancies.move_car(@height_of(move.car), none, move.to)
  @moved_to[move.car] = move.to
}
