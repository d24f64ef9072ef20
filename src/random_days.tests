// Plays random events on a small tower. A model of the real building follows the movements as
// they're published, and works out for itself where each car is and how long each journey takes.
import random
import time
import ./audit
import ./calendar { ClockTime }
import ./fairness
import ./layout { Car, CarNumber, Correction, Height, Place, RealPlace, Shelf }
import ./lift { Lift }
import ./movement { Movement }
import ./refusal { Refusal }
import ./routine { Routine, Week }
import ./samples { pick, sample_lift }
import ./tower { Tower }

type Event =
  | book(car: Int, at: Int)
  | late(car: Int, at: Int)
  | cancel(car: Int)
  | collect(car: Int)
  | park(car: Int)
  | cancel_parking(car: Int)
  | wait(seconds: Int)
  | add_car(car: Int, height: Int, shelf: Int?)
  | remove_car(car: Int)
  | set_shelf(number: Int, shelf: Shelf)
  | remove_shelf(number: Int)
  | set_lift(lift: Lift)
  | set_routine(car: Int, routine: Routine)
  | remove_routine(car: Int)
  | set_extra_time(car: Int, seconds: Int)
  | correct(car: Int, correction: Correction)

// The car that the event is about.
fn Event.car(self) -> Int? {
  match self {
    :book(car, _) | :late(car, _) | :cancel(car) | :collect(car) => car
    :park(car) | :cancel_parking(car) => car
    :add_car(car, _, _) | :remove_car(car) | :correct(car, _) => car
    :set_routine(car, _) | :remove_routine(car) | :set_extra_time(car, _) => car
    :wait(_) | :set_shelf(_, _) | :remove_shelf(_) | :set_lift(_) => none
  }
}

fn play(edit tower: Tower, event: Event) {
  match event {
    :book(car, at) => tower.book(car, at)
    :late(car, at) => tower.report_late(car, at)
    :cancel(car) => tower.cancel(car)
    :collect(car) => tower.collect(car)
    :park(car) => tower.park(car)
    :cancel_parking(car) => tower.cancel_parking(car)
    :wait(seconds) => tower.advance(tower.now + seconds)
    :add_car(car, height, shelf) => tower.add_car(car, height, shelf.map(on => on))
    :remove_car(car) => tower.remove_car(car)
    :set_shelf(number, shelf) => tower.set_shelf(number, shelf)
    :remove_shelf(number) => tower.remove_shelf(number)
    :set_lift(lift) => tower.set_lift(lift)
    :set_routine(car, routine) => tower.set_routine(car, routine)
    :remove_routine(car) => tower.remove_routine(car)
    :set_extra_time(car, seconds) => tower.set_extra_time(car, seconds)
    :correct(car, correction) => tower.correct_car(car, correction)
  }
}

fn is_away(tower: Tower, car: CarNumber) -> Bool {
  tower.layout.cars.get(car)?.place == :outside and not tower.is_waiting(car)
}

// Whether the car is shown on its shelf with a missed pickup, as it is if its driver left unseen.
fn may_have_left(tower: Tower, car: CarNumber) -> Bool {
  tower.missed.has(car)
    and tower.layout.cars.get(car)?.place is some(:shelf(_))
    and not tower.is_moving(car)
}

// Whether the put-back after the car's missed pickup has yet to end.
fn is_going_back_unclaimed(tower: Tower, car: CarNumber) -> Bool {
  tower.missed.has(car)
    and tower.movements().any(step => step.action is :put_back(carried, _) and carried == car)
}

// The car's record, once it says what the attendant sent.
fn corrected(was: Car, correction: Correction) -> Car {
  place: Place = match correction.place {
    :as_recorded => was.place
    :away => :outside
    :shelf(number) => :shelf(number)
  }

  Car { ..was, height_mm: correction.height_mm else was.height_mm, place }
}

// Choosing the events

// How often each kind of event happens, on each kind of day.
table Mix          | traffic: Int | routines: Int | extra_time: Int | corrections: Int {
  plain            | 23           | 0             | 0               | 0
  with_routines    | 23           | 7             | 0               | 0
  with_extra_time  | 23           | 7             | 6               | 0
  with_corrections | 23           | 7             | 6               | 9
}

fn random_event(edit rng: random.Rng, tower: Tower, mix: Mix) -> Event {
  draw = rng.below(mix.traffic + mix.routines + mix.extra_time + mix.corrections)
  if draw < mix.traffic {
    random_traffic(edit rng, tower)
  } else if draw < mix.traffic + mix.routines {
    random_change_of_routine(edit rng, tower) else random_traffic(edit rng, tower)
  } else if draw < mix.traffic + mix.routines + mix.extra_time {
    random_extra_time(edit rng, tower)
  } else {
    random_correction(edit rng, tower)
  }
}

fn random_height(edit rng: random.Rng) -> Int { pick(edit rng, [1_550, 1_550, 1_800, 2_000]) }

fn random_shelf(edit rng: random.Rng) -> Shelf {
  Shelf { elevation_mm: 3_100 * rng.below(16), max_height_mm: random_height(edit rng) }
}

fn random_lift(edit rng: random.Rng) -> Lift {
  loaded = pick(edit rng, [90, 500, 700, 1_500])
  Lift {
    loaded_mm_per_second: loaded,
    empty_mm_per_second: loaded + pick(edit rng, [0, 1, 900]),
    transfer_seconds: pick(edit rng, [1, 10, 45]),
    boarding_seconds: pick(edit rng, [1, 60, 200]),
  }
}

// Times cluster around the hour and around other promises, so that pickups compete.
fn random_time(edit rng: random.Rng, tower: Tower) -> Int {
  near = match rng.below(5) {
    0 => tower.now
    1 => tower.now.round_up(3_600) + pick(edit rng, [0, 3_600, 30_000])
    else => rng.choice(tower.pickups)?.promised else tower.now + 2_000
  }

  near + pick(edit rng, [0, 0, 1, 40, 250, 700, -100, -700])
}

// Cars come and go, time passes, and the attendant changes the tower.
fn random_traffic(edit rng: random.Rng, tower: Tower) -> Event {
  (car, shelf) = (1 + rng.below(8), 1 + rng.below(9))
  next_car = tower.pickups.first()?.car else car
  either_car = pick(edit rng, [car, next_car])
  missed_car = rng.choice(tower.missed.keys()) else car
  until_next = max((tower.timetable.movements.first()?.start else 0) - tower.now, 0)
  match rng.below(42) {
    0..=9 => :book(car, random_time(edit rng, tower))
    10..=12 => :late(either_car, random_time(edit rng, tower))
    13 => :cancel(either_car)
    14..=19 => :collect(next_car)
    20..=23 => :park(car)
    24 => :cancel_parking(car)
    25..=30 => :wait(until_next + pick(edit rng, [0, 1, 30, 150]))
    31..=33 => :wait(pick(edit rng, [1, 20, 90, 400, 2_000]))
    34..=35 => :add_car(car, random_height(edit rng), if rng.below(2) == 0 { shelf } else { none })
    36 => :remove_car(car)
    37 => :set_shelf(shelf, random_shelf(edit rng))
    38 => :remove_shelf(shelf)
    39 => :collect(missed_car)
    40 => :park(missed_car)
    else => :set_lift(random_lift(edit rng))
  }
}

// Its times compete with the other pickups, or are close to midnight.
fn random_routine(edit rng: random.Rng, tower: Tower) -> Routine {
  shown = time.time_of_day(in_japan(random_time(edit rng, tower) + pick(edit rng, [0, 1_800])))
  usual = ClockTime { hour: shown.hour, minute: shown.minute }
  clocks = List<ClockTime?>.filled_by(6, _ => match rng.below(8) {
    0 => none
    1 => ClockTime { hour: 23, minute: 59 }
    2 => ClockTime { hour: 0, minute: 0 }
    else => usual
  })

  [tue, wed, thu, fri, sat, sun] = clocks else panic("there are six")
  skip = List.filled_by(rng.below(3), _ => date_of(tower.now) + rng.below(4) - 1)
  Routine { times: Week { mon: usual, tue, wed, thu, fri, sat, sun }, skip }
}

// A route only lets through a routine for a car that's registered, so this is none if no car is.
fn random_change_of_routine(edit rng: random.Rng, tower: Tower) -> Event? {
  any_car = try rng.choice(tower.layout.cars.keys())
  car = pick(edit rng, [any_car, any_car, tower.layout.car_at_entrance() else any_car])
  match rng.below(7) {
    0..=3 => :set_routine(car, random_routine(edit rng, tower))
    4..=5 => :set_routine(car, tower.routines.get(car) else random_routine(edit rng, tower))
    else => :remove_routine(car)
  }
}

// Half of the requests are for a car that's booked.
fn random_extra_time(edit rng: random.Rng, tower: Tower) -> Event {
  any_car = 1 + rng.below(8)
  car = pick(edit rng, [any_car, rng.choice(tower.pickups)?.car else any_car])
  :set_extra_time(car, pick(edit rng, [0, 1, 40, 120, 600]))
}

// Half of the shelves are ones that a car is about to be put on.
fn random_correction(edit rng: random.Rng, tower: Tower) -> Event {
  planned = tower.movements().filter_map(step => match step.action {
    :park(_, to) | :lower(_, _, to) => some(Int(to))
    else => none
  })

  any_shelf = 1 + rng.below(9)
  place: RealPlace = match rng.below(6) {
    0..=1 => :as_recorded
    2 => :away
    else => :shelf(pick(edit rng, [any_shelf, rng.choice(planned) else any_shelf]))
  }

  height_mm: Height? = if rng.below(2) == 0 { random_height(edit rng) } else { none }
  :correct(1 + rng.below(8), Correction { height_mm, place })
}

// The building

type Building {
  lift_at: Int = 0,
  busy_until: Int = 0,
  on_lift: Int? = none,
  on_shelf: Map<Int, Int> = Map(),  // the car on each shelf
  fetched: List<Int> = [],          // the cars that it has set about fetching since the last event
  extra: Map<Int, Int> = Map(),     // the seconds that each car's driver last asked for
}

fn Building.seconds_to_drive_out(self, tower: Tower, car: Int) -> Int {
  tower.timetable.lift.boarding_seconds + (@extra.get(car) else 0)
}

// Makes a movement, and fails the test if a real lift couldn't.
fn Building.make(edit self, tower: Tower, step: Movement) {
  lift = tower.timetable.lift
  expect step.from == @lift_at and step.start >= @busy_until
  var speed = lift.loaded_mm_per_second, standing = 0
  match step.action {
    :empty => {
      expect @on_lift is none
      speed = lift.empty_mm_per_second
    }
    :fetch(car, from) => {
      @load(tower, car, from, step.from)
      @fetched.push(car)
      expect step.to == 0
      standing = lift.transfer_seconds
    }
    :lower(car, from, to) => {
      @load(tower, car, from, step.from)
      @unload(tower, car, to, step.to)
      standing = 2 * lift.transfer_seconds
    }
    :put_back(car, to) => {
      @unload(tower, car, to, step.to)
      standing = lift.transfer_seconds
    }
    :park(car, to) => {
      expect @on_lift is none and step.from == 0 and not @on_shelf.values().has(car)
      @on_lift = car
      @unload(tower, car, to, step.to)
      standing = lift.boarding_seconds + lift.transfer_seconds
    }
    :hand_over(_) => panic("that's the driver's to do")
  }

  expect (step.end - step.start - standing) * speed >= (step.to - step.from).abs()
  @lift_at = step.to
  @busy_until = step.end
}

fn Building.load(edit self, tower: Tower, car: Int, shelf: Int, elevation: Int) {
  expect @on_lift is none and @on_shelf.swap_remove(shelf) == car
  expect tower.layout.shelves.get(shelf)?.elevation_mm == elevation
  @on_lift = car
}

fn Building.unload(edit self, tower: Tower, car: Int, number: Int, elevation: Int) {
  shelf = tower.layout.shelves.get(number) else panic("there's no such shelf")
  height = tower.layout.cars.get(car)?.height_mm else panic("there's no such car")
  expect @on_lift == car and not @on_shelf.has(number)
  expect shelf.elevation_mm == elevation and height <= shelf.max_height_mm
  @on_lift = none
  @on_shelf[number] = car
}

// Reads the schedule as a lift's controller would, and makes each movement when it's due. It reads
// again whenever a promise or a movement is due, and every 40 s while a car is at the entrance.
fn Building.follow(edit self, stored: Tower, until: Int) {
  var seen = copy stored
  while seen.now < until {
    next = seen.timetable.movements.first() else break
    var at = min(until, max(next.start, seen.now) + 1)
    if next.action is :hand_over(car) and next.start < seen.now {
      last_call = next.start + @seconds_to_drive_out(seen, car) + 300
      at = min(until, min(seen.now + 40, last_call))
    }

    var later = copy stored
    later.advance(at)
    expect later.plan_discarded_at is none
    if next.action is not :hand_over(_) and next.start < at { @make(seen, next) }
    expect_no_earlier(seen, later)
    seen = later
  }
}

fn Building.note(edit self, before: Tower, event: Event) {
  match event {
    :wait(seconds) => @follow(before, before.now + seconds)
    :collect(car) | :park(car) if may_have_left(before, car) =>
      @on_shelf.retain((_, each) => each != car)
    :collect(car) => {
      expect @on_lift == car and @lift_at == 0 and @busy_until <= before.now
      @on_lift = none
      @busy_until = before.now
    }
    :add_car(car, _, some(shelf)) => {
      expect not @on_shelf.has(shelf)
      @on_shelf[shelf] = car
    }
    :remove_car(car) => {
      @on_shelf.retain((_, each) => each != car)
      _ = @extra.swap_remove(car)
    }
    :set_extra_time(car, seconds) => @extra[car] = seconds
    :correct(car, correction) if correction.place is not :as_recorded => {
      @on_shelf.retain((_, each) => each != car)
      if correction.place is :shelf(shelf) {
        expect not @on_shelf.has(shelf)
        @on_shelf[shelf] = car
      }
    }
    else => {}
  }
}

fn Building.expect_same_places(self, tower: Tower) {
  expect @on_lift == tower.layout.car_at_entrance().map(car => Int(car))
  shelved = tower.layout.cars.filter_map((number, car) => {
    :shelf(on) = car.place else return none
    (Int(on), Int(number))
  })

  expect @on_shelf == Map.of_pairs(shelved)
}

// A handover is longer only while its driver is overdue, which they may be for 5 minutes.
fn Building.expect_time_to_drive_out(self, before: Tower, event: Event, after: Tower) {
  for step in after.movements() {
    :hand_over(car) = step.action else continue
    due = step.start + @seconds_to_drive_out(after, car)
    expect step.end == max(due, after.now)

    // A pickup that a shorter boarding time has cut off is missed when the clock is next read.
    if event is :wait(_) { expect after.now < due + 300 }
  }

  for car, promised in after.missed {
    if not before.missed.has(car) {
      expect after.now >= promised + @seconds_to_drive_out(after, car) + 300
    }
  }
}

// The promises

fn expect_no_earlier(before: Tower, after: Tower) {
  for was in before.pickups {
    if after.pickup(was.car) is some(now) { expect now.promised >= was.promised }
  }
}

fn is_slower(lift: Lift, was: Lift) -> Bool {
  lift.loaded_mm_per_second < was.loaded_mm_per_second
    or lift.empty_mm_per_second < was.empty_mm_per_second
    or lift.transfer_seconds > was.transfer_seconds
    or lift.boarding_seconds > was.boarding_seconds
}

// Whether an event may replace or drop its own car's pickup.
fn may_end_its_pickup(event: Event) -> Bool {
  match event {
    :book(_, _) | :late(_, _) | :cancel(_) | :collect(_) | :cancel_parking(_) => true
    :remove_car(_) | :set_routine(_, _) | :remove_routine(_) => true
    :correct(_, correction) => correction.place is :away
    else => false
  }
}

// Whether an event is an excuse for moving promises later.
fn excuses_a_delay(before: Tower, event: Event) -> Bool {
  match event {
    :late(car, _) | :cancel(car) => before.layout.car_at_entrance() == car
    :correct(car, correction) => {
      was = before.layout.cars.get(car) else panic("it was corrected")
      real = corrected(was, correction)
      has_moved = real.shelf() is not none and real.shelf() != was.shelf()
      has_moved or real.height_mm != was.height_mm
    }
    :set_lift(lift) => is_slower(lift, before.timetable.lift)
    :wait(seconds) => {
      boarding = before.timetable.lift.boarding_seconds
      before.pickups.any(pickup => {
        pickup.promised + boarding + before.layout.extra_seconds(pickup.car) < before.now + seconds
      })
    }
    else => false
  }
}

fn puts_back_next(tower: Tower) -> Bool {
  tower.timetable.movements.first()?.action is some(:put_back(_, _))
}

fn expect_fair(before: Tower, event: Event, after: Tower) {
  subject = if may_end_its_pickup(event) { event.car() } else { none }
  may_delay = excuses_a_delay(before, event)
  for was in before.pickups.filter(pickup => subject != pickup.car) {
    if after.pickup(was.car) is some(now) {
      expect now == was or (may_delay and now.promised > was.promised)
    } else {
      expect event is :wait(_) and after.missed.has(was.car)
    }
  }

  // A driver delays the others only to have their car put back, and can't then call that off.
  has_delayed = event is :late(_, _) | :cancel(_)
    and before.pickups.any(was => subject != was.car and not after.pickups.has(was))
  if has_delayed or (puts_back_next(before) and event is not :wait(_) | :collect(_)) {
    expect puts_back_next(after)
  }

  if event is :book(car, at) | :late(car, at) {
    expect after.pickup(car) is some(pickup) and pickup.promised >= max(at, after.now)
  }

  // A car is there on time, and nobody joins or leaves the queue to drive in without asking to.
  for pickup in after.pickups.filter(pickup => pickup.promised <= after.now) {
    expect after.layout.car_at_entrance() == pickup.car and not after.is_moving(pickup.car)
  }

  for number, car in after.layout.cars {
    leaves_queue = event is :cancel_parking(left)
        | :correct(left, Correction { place: :away | :shelf(_), .. })
      and left == number
    if before.is_waiting(number) and not leaves_queue and event is not :wait(_) {
      expect after.is_waiting(number) and car.place is :outside
    }

    if after.is_waiting(number) { expect before.is_waiting(number) or event == :park(number) }
  }
}

// A driver who says that they've left is away, and one who comes home has a turn to drive in.
fn expect_believed(before: Tower, event: Event, after: Tower) {
  if event is :collect(car) { expect is_away(after, car) }
  if event is :park(car) { expect after.is_waiting(car) }
  if event is :collect(car) | :park(car) and may_have_left(before, car) {
    expect not after.missed.has(car)
    expect after.pickups.filter(each => each.car != car or not each.from_routine) == before.pickups
  }
}

// A correction changes what was sent, and nothing else about any car. The diary has the bookings.
fn expect_corrected(before: Tower, event: Event, after: Tower) {
  :correct(car, correction) = event else return
  expect correction_refusal(before, car, correction) is none
  for number, was in before.layout.cars {
    is_its_own = number == car
    expect after.layout.cars.get(number)
      == if is_its_own { corrected(was, correction) } else { was }
    expect after.missed.get(number)
      == if is_its_own and correction.place is :away { none } else { before.missed.get(number) }
  }

  if correction.place is not :as_recorded { expect not after.is_waiting(car) }
}

// The store's rules that are only checked mustn't turn a fair change away.
fn expect_allowed(before: Tower, event: Event, after: Tower) {
  expect fairness.does_one_thing(before, after) and fairness.delays_only_with_cause(before, after)
  expect fairness.cars_acted_on(before, after).all(car => event.car() == car)
}

// The routines

fn in_japan(at: Int) -> Moment { Moment.from_seconds(at) + 9h }

fn date_of(at: Int) -> Int { time.date(in_japan(at)).day_number() }

data Booking { wanted: Int, from_routine: Bool, is_fetched: Bool = false }

// What the drivers expect to have booked, going by what they've asked for and seen the lift do.
type Diary { routines: Map<Int, Routine> = Map(), bookings: Map<Int, Booking> = Map() }

// The routine's times from yesterday on. No random day skips as many weeks as these.
fn Diary.times(self, car: Int, now: Int) -> List<Int> {
  routine = @routines.get(car) else return []
  Week { mon, tue, wed, thu, fri, sat, sun } = routine.times
  List.filled_by(60, i => date_of(now) - 1 + i).filter_map(day => {
    if routine.skip.has(day) { return none }
    date = time.Date.from_day_number(day)
    clock = try [mon, tue, wed, thu, fri, sat, sun][date.weekday() - 1]
    time.parse("{date}T{clock}:00+09:00")?.seconds()
  })
}

fn Diary.next_time(self, car: Int, now: Int) -> Int {
  @times(car, now).first_where(at => at - now >= 1_800) else panic("it has a time left")
}

fn Diary.loose_booking(self, car: Int) -> Booking? {
  booking = try @bookings.get(car)
  if booking.from_routine and not booking.is_fetched { booking } else { none }
}

fn Diary.may_book(self, car: Int, at: Int) -> Bool {
  not @bookings.has(car)
    or (@loose_booking(car) is some(booking) and date_of(booking.wanted) >= date_of(at))
}

fn Diary.note(edit self, event: Event, after: Tower) {
  match event {
    :book(car, at) => expect @may_book(car, max(at, after.now))
    :late(car, _) | :cancel(car) => {
      booking = @bookings.swap_remove(car) else panic("it was booked")
      if booking.from_routine and edit @routines.get(car) is some(routine) {
        routine.skip.push(date_of(booking.wanted))
      }
    }
    :collect(car) | :cancel_parking(car) | :remove_car(car) => _ = @bookings.swap_remove(car)
    :correct(car, Correction { place: :away, .. }) => _ = @bookings.swap_remove(car)
    :set_routine(car, routine) => {
      @routines[car] = routine
      if @loose_booking(car)?.wanted is some(wanted) {
        suits = @times(car, after.now).has(wanted) and @next_time(car, after.now) >= wanted
        if not suits { _ = @bookings.swap_remove(car) }
      }
    }
    :remove_routine(car) => if @loose_booking(car) is not none { _ = @bookings.swap_remove(car) }
    :wait(_) => @bookings.retain((car, _) => not after.missed.has(car))
    else => {}
  }

  if event is :remove_routine(car) | :remove_car(car) { _ = @routines.swap_remove(car) }
  if event is :book(car, at) | :late(car, at) {
    @bookings[car] = Booking { wanted: max(at, after.now), from_routine: false }
  }

  if event is :set_routine(car, _) | :park(car) | :cancel(car)
      and @routines.has(car)
      and not (is_away(after, car) or @bookings.has(car) or after.missed.has(car)) {
    @bookings[car] = Booking { wanted: @next_time(car, after.now), from_routine: true }
  }
}

fn Diary.note_fetches(edit self, cars: [Int]) {
  for car in cars {
    if edit @bookings.get(car) is some(booking) { booking.is_fetched = true }
  }
}

fn Diary.expect_same_bookings(self, tower: Tower) {
  for car in 1..=8 {
    expect tower.pickup(car).map(pickup => (Int(pickup.wanted), pickup.from_routine))
      == @bookings.get(car).map(booking => (booking.wanted, booking.from_routine))
    expect tower.routines.get(car)?.tidied(tower.now) == @routines.get(car)?.tidied(tower.now)
  }
}

// The refusals

// Whether the tower has a reason to refuse this. It has none for a driver's fair request.
fn may_refuse(tower: Tower, event: Event, refusal: Refusal) -> Bool {
  match (event, refusal) {
    (:collect(car), _) | (:park(car), _) if may_have_left(tower, car) => false
    (:collect(car), _) | (:park(car), _) if is_going_back_unclaimed(tower, car) =>
      refusal is :on_the_lift
    (:book(car, _), :already_booked) => tower.pickup(car) is not none
    (:book(car, _), :not_parked) => is_away(tower, car) or not tower.layout.cars.has(car)
    (:book(_, at), :in_the_past) | (:late(_, at), :in_the_past) => at < tower.now - 60
    (:late(car, at), :not_later) => tower.pickup(car) is some(pickup) and at <= pickup.promised
    (:late(car, _), :no_pickup) | (:cancel(car), :no_pickup) | (:collect(car), :no_pickup) =>
      tower.pickup(car) is none
    (:collect(car), :not_at_entrance) => {
      tower.is_moving(car) or tower.layout.car_at_entrance() != car
    }
    (:park(car), :not_away) => not is_away(tower, car)
    (:cancel_parking(car), :not_waiting) => not tower.is_waiting(car)
    (:remove_routine(car), :no_routine) => not tower.routines.has(car)
    (:remove_car(car), :no_such_car) | (:set_extra_time(car, _), :no_such_car) =>
      not tower.layout.cars.has(car)
    (:set_extra_time(car, seconds), :promise_at_risk) => would_delay_a_pickup(tower, car, seconds)
    (:remove_car(car), :on_the_lift) | (:set_extra_time(car, _), :on_the_lift) => {
      tower.is_moving(car) or tower.layout.car_at_entrance() == car
    }
    (:correct(car, correction), _) => correction_refusal(tower, car, correction) == refusal

    // layout.tests and tower.tests say when these are refused.
    (:add_car(_, _, _), _) | (:set_shelf(_, _), _) | (:remove_shelf(_), _) => true
    else => false
  }
}

// A fact is refused only if the car is on the lift, or no tower could have it there.
fn correction_refusal(tower: Tower, car: Int, correction: Correction) -> Refusal? {
  real = corrected(tower.layout.cars.get(car) else return :no_such_car, correction)
  if tower.is_moving(car) or tower.layout.car_at_entrance() == car { return :on_the_lift }
  var layout = copy tower.layout
  layout.remove_car(car)
  layout.add_car(car, real.height_mm, real.shelf()) catch refusal { return refusal }
  if layout.has_room_for_all() { none } else { :no_room }
}

// Whether a handover would be late, if this car's had the extra time and pushed back what follows.
fn would_delay_a_pickup(tower: Tower, car: Int, extra: Int) -> Bool {
  var free_at = 0
  for step in tower.movements() {
    if step.action is :hand_over(_) and free_at > step.start { return true }
    free_at = if step.action == :hand_over(car) {
      step.start + tower.timetable.lift.boarding_seconds + extra
    } else {
      max(free_at, step.start) + step.end - step.start
    }
  }

  false
}

// Whole days

fn play_a_day(seed: u64, events: Int, mix: Mix) {
  var rng = random.new(seed), building = Building {}, diary = Diary {}
  var tower = Tower(random_lift(edit rng))
  tower.advance(86_400)
  for number in 1..=6 + rng.below(4) { tower.set_shelf(number, random_shelf(edit rng)) }
  for turn in 0..events {
    event: Event = if turn < 8 {
      :add_car(turn + 1, random_height(edit rng), if rng.below(4) > 0 { turn + 1 } else { none })
    } else {
      random_event(edit rng, tower, mix)
    }

    before = copy tower
    play(edit tower, event) catch refusal {
      expect tower == before
      expect may_refuse(tower, event, refusal)
      if event is :book(car, at) {
        expect (refusal is :already_booked) != diary.may_book(car, max(at, tower.now))
      }

      continue
    }

    expect tower.plan_discarded_at is none
    building.note(before, event)
    building.expect_same_places(tower)
    building.expect_time_to_drive_out(before, event, tower)
    diary.note(event, tower)
    diary.note_fetches(replace(edit building.fetched, []))
    diary.expect_same_bookings(tower)
    expect_fair(before, event, tower)
    expect_believed(before, event, tower)
    expect_corrected(before, event, tower)
    if event is not :wait(_) { expect_allowed(before, event, tower) }
    expect audit.is_possible(tower.layout, tower.timetable.movements)
    expect audit.lowerings_go_down(tower.timetable.movements)
    expect audit.is_up_to_date(tower.timetable.movements, tower.now)
    expect audit.keeps_promises(tower.timetable.movements, tower.pickups)
  }
}

test "whatever happens, a real lift could follow the plan, and promises move only with cause" (
  seed: u64,
) {
  set_time_limit(120s)
  for day in 0..20 { play_a_day(seed +% u64(day), events: 300, :plain) }
}

test "the same holds among commuters, whose routines book just what they expect" (seed: u64) {
  set_time_limit(120s)
  for day in 0..10 { play_a_day(seed +% u64(day), events: 400, :with_routines) }
}

test "the same holds when drivers ask for extra time, and each gets all of theirs" (seed: u64) {
  set_time_limit(120s)
  for day in 0..10 { play_a_day(seed +% u64(day), events: 400, :with_extra_time) }
}

test "the same holds as cars' records are corrected, and no true correction is refused" (
  seed: u64,
) {
  set_time_limit(120s)
  for day in 0..10 { play_a_day(seed +% u64(day), events: 400, :with_corrections) }
}

// Lowering

// Whether a car is to be fetched from above a shelf that would fit it, and that no car has or gets.
fn wastes_a_low_shelf(tower: Tower) -> Bool {
  (layout, actions) = (tower.layout, tower.movements().map(step => step.action))
  unused = layout.shelves.filter_map((number, shelf) => {
    is_planned = actions.any(action => action is :lower(_, _, to) and to == number)
    if layout.is_taken(number) or is_planned { none } else { shelf }
  })

  tower.movements().any(step => {
    :fetch(car, _) = step.action else return false
    height = layout.cars.get(car)?.height_mm else panic("there's no such car")
    unused.any(shelf => shelf.elevation_mm < step.from and height <= shelf.max_height_mm)
  })
}

// Each of the first shelves has a car, with the same number.
fn random_tower(edit rng: random.Rng, shelves: Int, cars: Int) -> Tower {
  var tower = Tower(sample_lift)
  for number in 1..=shelves {
    shelf = random_shelf(edit rng)
    tower.set_shelf(number, shelf)
    if number <= cars {
      tower.add_car(number, min(random_height(edit rng), shelf.max_height_mm), number)
    }
  }

  tower
}

test "given a quiet night, no low shelf is wasted, whatever order the bookings come in" (
  seed: u64,
) {
  var rng = random.new(seed), tower = random_tower(edit rng, shelves: 20, cars: 12)
  for car in 1..=12 {
    morning = 7 * 3_600 + pick(edit rng, [0, 0, 7 * 86_400])
    tower.book(car, morning + pick(edit rng, [0, 0, 100, 300, 3_600]))
    expect not wastes_a_low_shelf(tower)
  }
}

test "however the vacant shelves are corrected before a rush, every lowering goes down" (
  seed: u64,
) {
  var rng = random.new(seed), tower = random_tower(edit rng, shelves: 8, cars: 6)
  for car in 1..=6 { tower.book(car, 7 * 3_600) }
  for _ in 0..20 {
    tower.set_shelf(7 + rng.below(2), random_shelf(edit rng)) catch refusal {
      expect refusal is :promise_at_risk
    }

    expect audit.lowerings_go_down(tower.timetable.movements)
  }
}
