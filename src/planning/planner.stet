// Chooses the lift's movements for pickups that are already in order, and fits the chores into the
// gaps between them. audit.stet checks whatever is chosen here before it's saved.
import ../layout { CarNumber, Layout, ShelfNumber }
import ../lift { Elevation, Lift }
import ../movement { Action, Time, shelvings }
import ../pickup { Pickup }
import ../promises { is_same_booking }
import ../timetable { Timetable }
import ./shelver { Move, Shelver }
import ./vacancies { Spot }
import ./work { Chore, Unplannable, Work }

// A car is lowered no sooner than this before its pickup. So the low shelves are still vacant when
// the evening's bookings are in, and a booking for next week doesn't take one from tomorrow's rush.
const lowering_lead_seconds = 6 * 3_600

// A period is quiet if no pickup is due within this long.
const quiet_seconds = 10 * 60

// A car that has come down early waits at the entrance if its driver is due within this long.
const max_standing_seconds = 5 * 60

// How to choose shelves, from the most preferred way to the least.
// - `lowers_all` says to lower every departure that it can. Otherwise the low shelves are saved for
//   cars that would be late from where they are.
// - `keeps_lowerings` says to leave each car the low shelf that the last plan gave it, since
//   choosing again may miss a promise. Other departures can have the shelves that are left.
// - `as_before` lowers no other car, and does the last plan's chores in their order.
pub table Strategy      | lowers_all: Bool | keeps_lowerings: Bool {
  lower_all             | true             | false
  keep_and_lower_all    | true             | true
  lower_rushed          | false            | false
  keep_and_lower_rushed | false            | true
  as_before             | false            | true
}

// The pickups are the ones that were asked for, in the same order. A promise that couldn't be kept
// has been moved to the earliest time that can.
pub data Plan { timetable: Timetable, pickups: List<Pickup> }

// By how many seconds, in all, the plan misses these promises.
pub fn Plan.delay(self, promises: [Pickup]) -> i128 {
  @pickups.sum(pickup => i128(pickup.promised)) - promises.sum(pickup => i128(pickup.promised))
}

// `start` is an empty timetable, which says where and when the lift is free. Returns none if the
// work doesn't fit the layout, as when the strategy is `as_before`, and the attendant has since
// made one of its shelves unusable, or if it would only repeat another strategy's plan.
pub fn plan(
  layout: Layout,
  take start: Timetable,
  now: Time,
  work: Work,
  strategy: Strategy,
) -> Plan? {
  // Reads plan too, so this has to cope with whatever was saved.
  claim never panics except [timetable.past_the_year_9999]
  claim if strategy is :as_before and work.chores.is_empty() {
    if work.pickups.all(pickup => layout.is_stored(pickup.car)) { result is not none }
  }

  claim if result is some(made) { made.serves(work.pickups) }
  claim if (old start).movements.is_empty() and result is some(made) {
    made.timetable.allows_extra_time(layout)
  }

  claim if result is some(made) {
    made.timetable.begins_like(old start) and made.timetable.lift == old start.lift
  }

  claim if strategy is :as_before and work.has_shelves() and result is some(made) {
    shelvings(made.timetable.movements)
      == shelvings((old start).movements) + work.chores.map(chore => chore.shelving())
  }

  var planner = Planner { timetable: start, shelver: Shelver(layout) }
  planner.chores = match strategy {
    :as_before => work.chores
    else => work.chores.filter_map(chore => {
      :park(car, _) = chore else return none
      Chore.park(car, none)
    })
  }

  if strategy.keeps_lowerings {
    planner.kept = work.lowerings()
    if planner.kept.is_empty() and strategy is not :as_before { return none }
  }

  planner.do_work(now, work, strategy) catch Unplannable {} { return none }
  Plan { timetable: planner.timetable, pickups: planner.served }
}

pub spec fn Plan.serves(self, asked: [Pickup]) -> Bool {
  @pickups.size == asked.size and serves_in_order(@pickups, asked)
}

// The first of the pickups that were asked for, each at its promised time or later.
pub spec fn serves_in_order(served: [Pickup], asked: [Pickup]) -> Bool {
  served.size <= asked.size and every i, pickup in served {
    is_same_booking(pickup, asked[i]) and pickup.promised >= asked[i].promised
  }
}

type Planner {
  timetable: Timetable,
  shelver: Shelver,
  chores: List<Chore> = [],                   // those that are still to do
  kept: Map<CarNumber, ShelfNumber> = Map(),  // the low shelves that the strategy keeps
  served: List<Pickup> = [],
  next_to_lower: Size = 0,  // an index into the pickups
}
  claim every method {
    @timetable.begins_like(old @timetable) and @timetable.lift == old @timetable.lift
  }
  claim every method {
    if (old @timetable).allows_extra_time(old @shelver.layout) {
      @timetable.allows_extra_time(old @shelver.layout)
    }
  }

// The shelves that the plan has given to cars, and then those that the chores still have to.
spec fn Planner.all_shelvings(self) -> List<(CarNumber, ShelfNumber?)> {
  shelvings(@timetable.movements) + @chores.map(chore => chore.shelving())
}

spec fn Planner.has_shelves(self) -> Bool {
  every chore in @chores { chore is not :park(_, none) }
}

fn Planner.do_work(edit self, now: Time, work: Work, strategy: Strategy) {
  spec is_plain = strategy is :as_before
    and (old @chores).is_empty()
    and work.pickups.all(pickup => (old @shelver.layout).is_stored(pickup.car))
  spec keeps_shelves = strategy is :as_before and (old self).has_shelves()
  claim if is_plain { succeeds }
  claim if succeeds and keeps_shelves {
    shelvings(@timetable.movements) == (old self).all_shelvings()
  }

  claim if succeeds and (old @served).is_empty() {
    @served.size == work.pickups.size and serves_in_order(@served, work.pickups)
  }

  // A put-back is never called off. Promises may have moved to make time for it, and a driver who
  // could then book that time would never have to leave.
  @clear_entrance(now, if work.puts_back { none } else { work.pickups.first() })
  while work.pickups.get(@served.size) is some(pickup) {
    invariant if is_plain { @chores.is_empty() }
    invariant identical(@shelver.layout, old @shelver.layout)
    invariant if keeps_shelves {
      @has_shelves() and @all_shelvings() == (old self).all_shelvings()
    }

    invariant if (old @served).is_empty() { serves_in_order(@served, work.pickups) }

    @do_chores(work, before: pickup)
    if strategy is not :as_before { @lower_departures(pickup, work.pickups, strategy) }
    @fetch(pickup)
    @hand_over(pickup)
  }

  @do_chores(work, before: none)
}

// A kept shelf is reserved for the whole plan, since its car's turn to be lowered may come late.
fn Planner.is_kept(self, shelf: ShelfNumber) -> Bool { @kept.any((_, kept) => kept == shelf) }

// Pickups

// A car that's at the entrance, or on its way down, has to be off the lift before anything else. If
// its driver is overdue, the others are planned as if that driver left now.
fn Planner.clear_entrance(edit self, now: Time, next: Pickup?) {
  car = @shelver.layout.car_at_entrance() else return @timetable.hold_until(now)
  if next is some(pickup) and pickup.car == car and @may_stand_for(pickup, now) {
    @hand_over(pickup)
    @timetable.hold_until(now)
  } else {
    to = @stored_spot(car)
    @timetable.hold_until(now)
    @timetable.add(:put_back(car, to.number), 0, to.elevation, not_before: now)
  }
}

fn Planner.may_stand_for(self, pickup: Pickup, now: Time) -> Bool {
  pickup.promised <= max(now, @timetable.free_at()) + max_standing_seconds
    and not @has_chore(pickup.car)
}

fn Planner.stored_spot(self, car: CarNumber) -> Spot { @shelver.spot(car) else fail Unplannable {} }

fn Planner.fetch_seconds(self, car: CarNumber, from: Spot) -> Int {
  Action.fetch(car, from.number).seconds(@timetable.lift, from.elevation, 0)
}

// The car comes down just in time, since the lift can do nothing else while it's at the entrance.
fn Planner.fetch(edit self, pickup: Pickup) {
  from = @stored_spot(pickup.car)
  not_before = pickup.promised - @fetch_seconds(pickup.car, from)
  @timetable.add(:fetch(pickup.car, from.number), from.elevation, 0, not_before)
}

fn Planner.hand_over(edit self, pickup: Pickup) {
  promised = max(pickup.promised, @timetable.free_at())
  extra_seconds = @shelver.layout.extra_seconds(pickup.car)
  @timetable.add(:hand_over(pickup.car), 0, 0, not_before: promised, extra_seconds)
  @served.push(Pickup { ..pickup, promised })
}

// Chores

fn Planner.has_chore(self, car: CarNumber) -> Bool { @chores.any(chore => chore.car() == car) }

// Does as many chores as there's time for. They stay in order, since one may free the shelf for the
// next, so a pickup has to wait for all of them up to its own car's.
fn Planner.do_chores(edit self, work: Work, before: Pickup?) {
  claim if (old @chores).is_empty() { succeeds and @chores.is_empty() }
  claim if succeeds and before is none { @chores.is_empty() }
  claim if (old self).has_shelves() and succeeds {
    @has_shelves() and @all_shelvings() == (old self).all_shelvings()
  }

  while @chores.first() is some(chore) {
    var move = @move_for(chore, work) else fail Unplannable {}
    if before is some(next) {
      if @has_chore(next.car) {
        move.not_before = min(move.not_before, lowering_time(next))
      } else if not @leaves_time_for(next, move) {
        return
      }
    }

    @make(move)
    _ = @chores.remove(0)
  }
}

fn Planner.move_for(self, chore: Chore, work: Work) -> Move? {
  claim if succeeds and result is some(move) and chore is not :park(_, none) {
    move.action().shelving() == [chore.shelving()]
  }

  match chore {
    :park(car, none) => @shelver.for_parking(car, own: none, shelf => @is_kept(shelf))
    :park(car, some(shelf)) => @shelver.exactly(car, shelf)
    :lower(car, shelf, start) => {
      move = try @shelver.exactly(car, shelf)
      if not work.allows_lowering((try move.from).elevation, move.to.elevation) { return none }
      holds_up_a_driver = @chores.any(each => each is :park(_, _))
      Move { ..move, not_before: if holds_up_a_driver { 0 } else { start } }
    }
  }
}

// Lowering

pub fn lowering_time(pickup: Pickup) -> Time { max(pickup.promised - lowering_lead_seconds, 0) }

// Uses what's left of the gap before the next pickup to bring cars down, the earliest departure
// first. Each takes the lowest shelf that it can, and leaves its own for the ones after it.
fn Planner.lower_departures(edit self, next: Pickup, pickups: [Pickup], strategy: Strategy) {
  quiet_until = next.promised - quiet_seconds
  if not @chores.is_empty() or @timetable.free_at() >= quiet_until { return }

  @next_to_lower = max(@next_to_lower, @served.size)
  while pickups.get(@next_to_lower) is some(pickup) {
    Spot { number, elevation, .. } = @stored_spot(pickup.car)
    is_chosen = strategy.lowers_all
      or @kept.has(pickup.car)
      or is_rushed(@shelver.layout, @timetable.lift, pickups, @next_to_lower, number, elevation)
    if is_chosen and @lowering_for(pickup) is some(move) {
      if @end_of(move) > quiet_until or not @leaves_time_for(next, move) { return }
      @make(move)
    }

    @next_to_lower += 1
  }
}

// Whether a pickup follows the one before it too closely to be fetched from this shelf.
pub fn is_rushed(
  layout: Layout,
  lift: Lift,
  pickups: [Pickup],
  at: Size,
  shelf: ShelfNumber,
  elevation: Elevation,
) -> Bool {
  previous = pickups.get(at - 1) else return false
  pickup = pickups.get(at) else return false
  up = Action.empty.seconds(lift, 0, elevation)
  down = Action.fetch(pickup.car, shelf).seconds(lift, elevation, 0)
  previous.due_out(layout, lift) + up + down > pickup.promised
}

fn Planner.lowering_for(self, pickup: Pickup) -> Move? {
  car = pickup.car
  move = try @shelver.for_lowering(car, own: @kept.get(car), shelf => @is_kept(shelf))
  Move { ..move, not_before: lowering_time(pickup) }
}

// Moves

fn Planner.end_of(self, move: Move) -> Int {
  start = max(move.not_before, @timetable.arrival_at(move.origin()))
  start + move.action().seconds(@timetable.lift, move.origin(), move.to.elevation)
}

// Whether the next pickup would still be on time after this move.
fn Planner.leaves_time_for(self, next: Pickup, move: Move) -> Bool {
  from = if move.car == next.car { move.to } else { @stored_spot(next.car) }
  empty_seconds = Action.empty.seconds(@timetable.lift, move.to.elevation, from.elevation)
  @end_of(move) + empty_seconds + @fetch_seconds(next.car, from) <= next.promised
}

fn Planner.make(edit self, move: Move) {
  @timetable.add(move.action(), move.origin(), move.to.elevation, move.not_before)
  @shelver.record(move)
}
