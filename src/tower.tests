import ./layout { Place, RealPlace }
import ./planning/work { Chore }
import ./samples {
  daily_at, full_tower, sample_lift, sample_shelf, sample_tower, sedan, seven, tower_with_a_queue,
}
import ./views

const minivan = 2_000

type Level = Int where 1 <= it <= 4

type Seconds = Int where 0 <= it <= 400

fn Tower.promised(self, car: CarNumber) -> Int {
  @pickup(car)?.promised else panic("the car isn't booked")
}

fn Tower.place(self, car: CarNumber) -> Place? { @layout.cars.get(car)?.place }

// When the plan has the lift do this.
fn Tower.start_of(self, action: Action) -> Int? {
  @movements().first_where(step => step.action == action)?.start
}

fn Tower.lowerings(self) -> List<Action> {
  @movements().map(step => step.action).filter(action => action is :lower(_, _, _))
}

// Plans these lowerings and parkings, which have to keep these promises.
fn Tower.arrange(
  edit self,
  promises: [(CarNumber, Time)],
  chores: [Chore],
  has_old_raise: Bool = false,
) {
  pickups = promises.map(((car, at)) => Pickup { car, wanted: at, promised: at })
  work = Work { pickups, chores, has_old_raise }
  @adopt(@search().listed_plan(work) else panic("its shelves are usable"))
  expect @pickups == pickups
}

// The lift and the shelves

test "nothing may take the last shelf that a car that's out would fit" {
  var tower = sample_tower(2, cars_on: [2])
  expect tower.add_car(2, minivan, none) fails :no_room
  tower.set_shelf(3, sample_shelf(3, minivan))
  tower.add_car(2, minivan, none)

  expect tower.add_car(3, sedan, 3) fails :no_room
  expect tower.set_shelf(3, sample_shelf(3)) fails :no_room
  expect tower.remove_shelf(3) fails :no_room
  tower.add_car(3, sedan, none)
  expect tower.add_car(4, sedan, none) fails :no_room
}

test "a new shelf isn't used, and an old one isn't removed, at the cost of a promise" {
  var tower = sample_tower(1, cars_on: [])
  tower.add_car(1, sedan, none)
  tower.park(1)
  tower.book(1, 0)
  tower.set_shelf(9, sample_shelf(9))
  expect tower.start_of(:park(1, 1)) == 0
  expect tower.remove_shelf(1) fails :promise_at_risk
}

test "a slower lift moves only the promises that it can't keep, and a faster one moves none" {
  var tower = full_tower()
  for car in [1, 2] { tower.book(car, seven) }
  tower.book(3, seven + 600)
  tower.set_lift(Lift { ..sample_lift, transfer_seconds: 30 })
  tower.set_lift(sample_lift)
  expect [1, 2, 3].map(car => tower.promised(car) - seven) == [0, 102, 600]
}

test "a lift that's slower in any one way is accepted, though a promise has to move" {
  var tower = full_tower()
  for car in [1, 20] { tower.book(car, seven) }
  tower.set_lift(
    each(
      Lift { ..sample_lift, loaded_mm_per_second: 499 },
      Lift { ..sample_lift, empty_mm_per_second: 999 },
      Lift { ..sample_lift, transfer_seconds: 11 },
      Lift { ..sample_lift, boarding_seconds: 61 },
    )
  )
  expect tower.promised(20) == seven + 191
}

test "with a slower lift too, a neighbour's parking waits for the promised pickups" {
  var tower = sample_tower(3, cars_on: [])
  for car in [1, 2] { tower.add_car(car, sedan, none) }
  for car in [1, 2] { tower.park(car) }
  tower.book(2, 0)
  promise = tower.promised(2)
  tower.set_lift(Lift { ..sample_lift, transfer_seconds: 11 })
  expect tower.promised(2) == promise and tower.is_waiting(1)
}

test "a shorter boarding time applies at once, even to the driver at the entrance" {
  var tower = full_tower()
  tower.book(1, seven)
  tower.advance(seven + 330)
  tower.set_lift(Lift { ..sample_lift, boarding_seconds: 30 })
  tower.advance(tower.now)
  expect tower.missed.get(1) == seven
}

// Booking and collecting

test "a free lift has the car ready when it's wanted" {
  var tower = full_tower()
  tower.book(20, seven)
  expect tower.promised(20) == seven
  expect tower.timetable.movements.map(step => step.start - seven) == [-130, -90, 0]
}

test "a car that's wanted at once takes longer from a higher shelf" {
  var tower = full_tower()
  level = each(1, 20)
  tower.book(level, 0)
  expect tower.promised(level) == 6 * level + 10
}

test "cars that are wanted at the same time come in the order of their bookings" {
  var tower = full_tower()
  for car in [10, 20, 1] { tower.book(car, seven) }
  expect [10, 20, 1].map(car => tower.promised(car) - seven) == [0, 60 + 130, 190 + 60 + 16]
}

test "a booking goes ahead of another only if that one is still on time" {
  var tower = full_tower()
  tower.book(20, seven)
  lead = each(190, 189)
  tower.book(1, seven - lead)
  expect tower.promised(20) == seven
  expect tower.promised(1) == if lead == 190 { seven - 190 } else { seven + 76 }
}

test "a booking takes the first gap that's long enough for its shelf" {
  var tower = full_tower()
  tower.book(1, seven)
  tower.book(2, seven + 200)
  tower.book(20, seven)
  tower.book(3, seven)
  expect tower.promised(20) == seven + 200 + 190 and tower.promised(3) == seven + 88
}

test "a booking needs a parked car that isn't booked, and a time in the coming year" {
  var tower = sample_tower(2, cars_on: [2])
  tower.add_car(2, sedan, none)
  tower.advance(seven)
  expect tower.book(2, seven) fails :not_parked
  expect tower.book(1, seven - 61) fails :in_the_past
  expect tower.book(1, seven + 367 * 86_400) fails :too_far_ahead
  tower.book(1, seven - 60)
  expect tower.promised(1) == seven + 22
  expect tower.book(1, seven + 600) fails :already_booked
}

test "a car can be collected from its promised time, and is then outside" {
  var tower = full_tower()
  tower.book(20, seven)
  tower.advance(seven - 90)
  expect tower.place(20) == :shelf(20)
  expect tower.collect(20) fails :not_at_entrance

  tower.advance(seven - 1)
  expect tower.is_moving(20)
  expect tower.collect(20) fails :not_at_entrance
  expect tower.remove_car(20) fails :on_the_lift

  tower.advance(seven)
  expect tower.remove_car(20) fails :on_the_lift
  tower.collect(20)
  expect tower.place(20) == :outside and tower.timetable.movements.is_empty()
  expect tower.collect(20) fails :no_pickup
}

test "a booking waits for the journey that the lift has begun" {
  var tower = full_tower()
  tower.book(20, seven)
  tower.advance(seven - 129)
  tower.remove_car(20)
  tower.book(1, tower.now)
  expect tower.promised(1) == seven - 90 + 38 + 14
}

test "a driver who leaves early doesn't bring anyone's time forward" {
  var tower = full_tower()
  for car in [1, 2] { tower.book(car, seven) }
  tower.advance(seven + 5)
  tower.collect(1)
  expect tower.promised(2) == seven + 82
}

test "a clock that's set back undoes nothing" {
  var tower = full_tower()
  tower.book(1, seven)
  tower.advance(seven)
  before = copy tower
  tower.advance(seven - 3_600)
  expect tower == before
}

// Parking

test "a car that comes home goes to the highest shelf that a taller car won't need" {
  var tower = sample_tower(3, cars_on: [])
  tower.set_shelf(4, sample_shelf(4, minivan))
  tower.add_car(1, sedan, none)
  tower.add_car(2, minivan, none)
  for car in [1, 2] { tower.park(car) }
  expect tower.park(1) fails :not_away
  tower.advance(600)
  expect tower.place(1) == :shelf(3) and tower.place(2) == :shelf(4)
  expect tower.park(1) fails :not_away
}

test "parking waits if it would delay a pickup" {
  var tower = sample_tower(2, cars_on: [1])
  tower.add_car(2, sedan, none)
  tower.book(1, seven)
  lead = each(94, 93)
  tower.advance(seven - lead)
  tower.park(2)
  expect tower.promised(1) == seven
  expect tower.start_of(:park(2, 2)) == if lead == 94 { seven - 94 } else { seven + 60 }
}

test "a waiting car can be booked, and loses its pickup if it leaves the queue" {
  var tower = sample_tower(2, cars_on: [])
  tower.add_car(1, sedan, none)
  expect tower.cancel_parking(1) fails :not_waiting
  tower.park(1)
  tower.book(1, 0)
  expect tower.promised(1) == 78 + 18
  tower.cancel_parking(1)
  expect tower.pickups.is_empty() and tower.movements().is_empty()
}

// Lowering

test "the earliest departure is lowered to the lowest shelf, whoever booked first" {
  var tower = sample_tower(20, cars_on: [18, 19, 20])
  tower.book(1, seven + 600)
  tower.book(2, seven)
  expect tower.lowerings() == [:lower(2, 19, 1), :lower(1, 18, 2)]
  expect tower.start_of(:lower(2, 19, 1)) == 3_600
  tower.advance(seven - 3_600)
  expect [1, 2, 3].map(car => tower.place(car)) == [:shelf(2), :shelf(1), :shelf(20)]
}

test "lowering gets a rush out sooner, but only if there's a quiet period to do it in" {
  var tower = sample_tower(20, cars_on: [18, 19, 20])
  is_short_notice = each(false, true)
  if is_short_notice { tower.advance(seven - 600) }
  for car in 1..=3 { tower.book(car, seven) }
  expect [1, 2, 3].map(car => tower.promised(car) - seven)
    == if is_short_notice { [0, 184, 374] } else { [0, 76, 158] }
}

test "the only low shelf goes to the car that would be late without it" {
  var tower = sample_tower(1, cars_on: [])
  for level in [19, 20] {
    tower.set_shelf(level, sample_shelf(level))
    tower.add_car(level, sedan, level)
    tower.book(level, seven)
  }

  expect tower.lowerings() == [:lower(20, 20, 1)]
  expect tower.promised(20) == seven + 76
}

test "a car isn't lowered to a shelf that's too small, or that a taller car will need" {
  var tower = sample_tower(4, cars_on: [4])
  for level in [2, 5] { tower.set_shelf(level, sample_shelf(level, minivan)) }
  tower.set_shelf(1, sample_shelf(1, sedan - 1))
  tower.add_car(2, minivan, 5)
  tower.add_car(3, minivan, none)
  tower.book(1, seven)
  expect tower.lowerings() == [:lower(1, 4, 3)]

  // The minivan may have it, since it leaves a shelf that's just as tall.
  tower.book(2, seven + 600)
  expect tower.lowerings() == [:lower(1, 4, 3), :lower(2, 5, 2)]
}

test "a booking for next week leaves the low shelf for tomorrow" {
  var tower = sample_tower(3, cars_on: [2, 3])
  tower.book(1, seven + 7 * 86_400)
  tower.advance(1_800)
  tower.book(2, seven)
  expect tower.lowerings() == [:lower(2, 3, 1)]
}

test "a later promise that needs one low shelf doesn't stop the rush from using the others" {
  var tower = sample_tower(20, cars_on: [16, 17, 18, 19, 20])
  later = seven + each(3_600, 7 * 86_400)
  for car in [1, 2] { tower.book(car, later) }
  for car in 3..=5 { tower.book(car, seven) }
  expect tower.promised(2) == later + 76
  expect [3, 4, 5].map(car => tower.promised(car) - seven) == [0, 82, 170]
  tower.advance(seven - 600)
  expect [3, 4, 5].map(car => tower.place(car)) == [:shelf(4), :shelf(2), :shelf(3)]
}

// Parking behind lowerings

test "if a car comes home to the low shelf that a promise needs, the lowering is done first" {
  var tower = sample_tower(3, cars_on: [2, 3])
  tower.add_car(3, sedan, none)
  for car in [1, 2] { tower.book(car, seven) }
  tower.park(3)
  expect tower.promised(2) == seven + 76
  expect tower.lowerings() == [:lower(2, 3, 1)]
  expect tower.start_of(:park(3, 3)) == 36
}

// Only shelf 1 is vacant, and car 20 is out. Each other car is on the level above its number.
fn tower_with_one_car_out() -> Tower {
  var tower = sample_tower(20, cars_on: List.filled_by(19, i => i + 2))
  tower.add_car(20, sedan, none)
  tower
}

test "a car that comes home waits only for the lowerings that a promise needs" {
  var tower = tower_with_one_car_out()
  tower.book(1, seven)
  tower.book(2, seven + 82)
  for car in 3..=19 { tower.book(car, seven + car * 86_400) }
  tower.park(20)
  expect tower.lowerings() == [:lower(1, 2, 1), :lower(2, 3, 2)]
  expect tower.start_of(:park(20, 3)) == 60
}

test "a car that comes home drives in as soon as a lowering has freed a shelf for it" {
  var tower = sample_tower(8, cars_on: [4, 5, 6, 7, 8])
  tower.add_car(6, sedan, none)
  for car in 1..=4 { tower.book(car, seven) }
  tower.park(6)
  expect tower.start_of(:park(6, 5)) == 48
  expect tower.start_of(:lower(3, 6, 2)) == 3_600 + 158
}

type StoredCar = Int where 1 <= it <= 19

// Books each car for so many seconds after the last promise.
fn Tower.book_in_turn(edit self, rush: [(StoredCar, Seconds)]) {
  for (car, gap) in rush {
    if @pickup(car) is none { @book(car, (@pickups.last()?.promised else seven) + gap) }
  }
}

// When the car would drive in, if it came home now.
fn Tower.turn_for(self, car: CarNumber) -> Int {
  var tower = copy self
  tower.park(car)
  tower.movements().first_where(step => step.action.car() == car)?.start else panic("it's waiting")
}

test "whatever the rush, lone pickups on other days keep no car waiting to drive in" (
  rush: List<(StoredCar, Seconds)>,
) {
  var tower = tower_with_one_car_out()
  tower.book_in_turn(rush)
  turn = tower.turn_for(20)
  for car in 1..=19 {
    if tower.pickup(car) is none { tower.book(car, seven + car * 86_400) }
  }

  expect tower.turn_for(20) <= turn
}

// Books the rush in a tower whose lowest shelves are vacant, and then has a car come home.
fn expect_no_needless_wait(vacant: Level, rush: [(StoredCar, Seconds)]) {
  var tower = sample_tower(19 + vacant, cars_on: List.filled_by(19, i => vacant + i + 1))
  tower.add_car(20, sedan, none)
  tower.book_in_turn(rush)
  tower.park(20)
  while tower.timetable.movements.first_where(step => step.action is not :empty) is some(next)
      and next.action is :lower(_, _, _) {
    expect tower.layout.shelves.all((shelf, _) => {
      tower.layout.is_taken(shelf)
        or tower.lowerings().any(action => action is :lower(_, _, to) and to == shelf)
    })

    tower.advance(next.end)
  }
}

test "whatever the rush, no car waits for a lowering while a shelf is going spare" (
  vacant: Level,
  rush: List<(StoredCar, Seconds)>,
) {
  expect_no_needless_wait(vacant, rush)
}

test "a car that comes home takes a spare shelf, though a higher one is kept for a lowering" {
  expect_no_needless_wait(3, [(1, 0), (3, 0), (2, 0), (5, 0), (4, 112), (6, 106)])
}

// Drivers who are late, or cancel

test "a driver who is slow to leave delays those behind, until there's slack to absorb it" {
  var tower = full_tower()
  for car in [1, 2] { tower.book(car, seven) }
  tower.book(3, seven + 600)
  tower.advance(seven + 60)
  expect [1, 2, 3].map(car => tower.promised(car) - seven) == [0, 82, 600]

  tower.advance(seven + 100)
  tower.collect(1)
  expect [2, 3].map(car => tower.promised(car) - seven) == [122, 600]
}

// Car 6's driver is overdue. Car 1 is to be parked after two lowerings, and then fetched. Skipping
// those only once the delay had grown would bring car 1's promise forward.
fn tower_with_a_tempting_replan() -> Tower {
  var tower = Tower(Lift { ..sample_lift, empty_mm_per_second: 500 })
  limits = [2_000, 1_800, 2_000, 1_800, 2_000, 1_800, 1_550]
  for i, level in [13, 8, 11, 14, 5, 10, 8] {
    tower.set_shelf(i + 1, Shelf { elevation_mm: 3_100 * level, max_height_mm: limits[i] })
  }

  tower.add_car(1, 1_800, none)
  for (car, height, shelf) in [(3, 2_000, 1), (4, sedan, 4), (5, sedan, 5), (6, sedan, 2)] {
    tower.add_car(car, height, shelf)
  }

  tower.add_car(7, 1_800, 6)
  tower.advance(590)
  tower.arrange(
    [(6, 701), (5, 833), (1, 1_425), (7, 20_701), (4, 22_308), (3, 22_516)],
    [:lower(4, 7, 980), :lower(3, 3, 1_069), :park(1, 4)],
  )
  tower
}

test "while a driver is overdue, no read shows an earlier time than the read before it" {
  saved = tower_with_a_tempting_replan()
  var seen = copy saved
  for time in 701..701 + 360 {
    var later = copy saved
    later.advance(time)
    for pickup in seen.pickups { expect later.promised(pickup.car) >= pickup.promised }
    seen = later
  }

  // Car 1 keeps its time by parking on the shelf that car 3 was to be lowered to.
  expect seen.lowerings() == [:lower(4, 4, 7)]
  expect seen.promised(1) == 1_425 and seen.promised(3) == 22_516 + 24
}

// Car 1's driver is due out at 07:01. Cars 2 and 3 have come home, and there's then just time for
// both to drive in before car 3's pickup.
test "a waiting car drives in ahead of its turn, if it would otherwise miss its own pickup" {
  var tower = sample_tower(3, cars_on: [1])
  for car in [2, 3] { tower.add_car(car, sedan, none) }
  tower.book(1, seven)
  tower.advance(seven)
  for car in [2, 3] { tower.park(car) }
  tower.book(3, seven)
  promise = tower.promised(3)
  tower.advance(seven + 120)
  expect tower.promised(3) == promise
  expect tower.start_of(:park(3, 2)) == seven + 120
  expect tower.start_of(:park(2, 3)) == promise + 60
}

test "if a lowering is dropped, the car that was to have its shelf is lowered to another" {
  var tower = sample_tower(2, cars_on: [2])
  for car in 18..=20 {
    tower.set_shelf(car, sample_shelf(car))
    tower.add_car(car, sedan, car)
  }

  promises: List<(CarNumber, Time)> = [(18, 200), (1, 340), (19, 3_600), (20, 3_682)]
  tower.arrange(promises, [:lower(1, 1, 260), :lower(20, 2, 260)])
  tower.advance(318)
  expect tower.lowerings() == [:lower(20, 20, 1)]
  expect [1, 20].map(car => tower.promised(car)) == [340, 3_682]
}

test "a late pickup waits for a lowering that frees a much nearer shelf for its car to park on" {
  var tower = sample_tower(3, cars_on: [3])
  for level in [2, 50] { tower.set_shelf(level, sample_shelf(level, minivan)) }
  tower.add_car(2, sedan, 2)
  tower.add_car(3, minivan, none)
  tower.arrange([(1, 28), (3, 214)], [:lower(2, 1, 88), :park(3, 2)])
  tower.advance(188)
  expect tower.lowerings() == [:lower(2, 2, 1)] and tower.promised(3) == 314
}

test "a driver who gives notice of being late takes the next free time, and delays nobody" {
  var tower = full_tower()
  for car in 1..=3 { tower.book(car, seven) }
  expect tower.report_late(4, seven + 30) fails :no_pickup
  expect tower.report_late(1, seven) fails :not_later
  expect tower.report_late(1, seven + 367 * 86_400) fails :too_far_ahead
  tower.report_late(1, seven + 30)
  expect [2, 3, 1].map(car => tower.promised(car) - seven) == [82, 170, 246]
}

test "a car that's down already waits for a short delay, and is put back for a long one" {
  var tower = full_tower()
  tower.book(20, seven)
  tower.advance(seven)
  delay = each(300, 301)
  tower.report_late(20, seven + delay)
  expect tower.promised(20) == seven + delay
  expect tower.start_of(:put_back(20, 20)) == if delay == 300 { none } else { some(seven) }
  tower.advance(seven + delay)
  tower.collect(20)
}

test "putting a car back delays the next driver only if there's no time for it" {
  var tower = full_tower()
  (car, delay) = each((2, 0), (20, 76))
  for each_car in [car, 1] { tower.book(each_car, seven) }
  tower.advance(seven + 10)
  if each(true, false) { tower.report_late(car, seven + 3_600) } else { tower.cancel(car) }
  expect tower.start_of(:put_back(car, car)) == seven + 10
  expect tower.promised(1) == seven + 76 + delay
}

// Car 2 is to be lowered, and then car 3 parked and fetched, with no time to spare. Once the lift
// is behind, either both pickups slip a little, or car 2 isn't lowered and slips a lot.
test "after a late driver the earlier promise wins, but after a slower lift the least delay does" {
  var tower = sample_tower(3, cars_on: [3])
  tower.set_shelf(20, sample_shelf(20))
  tower.add_car(2, sedan, 20)
  tower.add_car(3, sedan, none)
  tower.arrange([(1, 28), (3, 322), (2, 398)], [:lower(2, 1, 128), :park(3, 2)])
  tower.advance(88)
  if each(true, false) {
    tower.cancel(1)
    expect [3, 2].map(car => tower.promised(car)) == [322, 398 + 114]
  } else {
    tower.set_lift(Lift { ..sample_lift, boarding_seconds: 65 })
    expect [3, 2].map(car => tower.promised(car)) == [322 + 10, 398 + 15]
  }
}

test "a driver who has delayed a neighbour can't keep the lift by asking for a new time" {
  var tower = full_tower()
  for car in [20, 1] { tower.book(car, seven) }
  tower.advance(seven + 300)
  if each(true, false) {
    tower.report_late(20, tower.now)
  } else {
    tower.cancel(20)
    tower.book(20, tower.now)
  }

  expect tower.start_of(:put_back(20, 20)) == seven + 300
  expect [1, 20].map(car => tower.promised(car) - seven) == [442, 442 + 190]
}

type Ploy = report_late(Seconds) | book_again(Seconds) | cancel

test "whatever a late driver asks for, the next one waits no longer than for a no-show" (
  ploys: List<(Seconds, Ploy)>,
) {
  var tower = full_tower()
  for car in [20, 1] { tower.book(car, seven) }
  tower.advance(seven - 89)
  for (pause, ploy) in ploys {
    tower.advance(min(tower.now + pause, tower.promised(1)))
    tower.attempt(20, ploy) catch refusal { expect refusal is :no_pickup | :not_later }

    // The lift waits for 360 s, puts the car back in 90 s, and brings the next in 52 s.
    expect tower.promised(1) <= seven + 360 + 90 + 52
  }
}

fn Tower.attempt(edit self, car: CarNumber, ploy: Ploy) {
  match ploy {
    :report_late(seconds) => @report_late(car, @now + seconds)
    :book_again(seconds) => {
      if @pickup(car) is not none { @cancel(car) }
      @book(car, @now + seconds)
    }
    :cancel => @cancel(car)
  }
}

// Car 1 is on its way down and has to be put back, which leaves time to park car 3 before car 2's
// pickup. Without that pickup, car 1 could stand at the entrance, but then car 3 would be late.
test "giving up the pickup of a car that's on its shelf delays nobody, even as another is put back" {
  var tower = sample_tower(3, cars_on: [1, 2])
  tower.add_car(3, sedan, none)
  tower.book(1, 0)
  tower.advance(3)
  tower.cancel(1)
  tower.park(3)
  tower.book(2, 200)
  for car in [1, 3] { tower.book(car, 201) }
  promises = [1, 3].map(car => tower.promised(car))
  if each(true, false) { tower.report_late(2, 3_600) } else { tower.cancel(2) }
  expect [1, 3].map(car => tower.promised(car)) == promises
}

// Car 4's booking leaves no quiet period, so car 3's promise needs the last plan's lowerings. Car
// 1's is among them, since it's to follow car 5.
test "a car that's collected after all is no longer lowered, or brought back in" {
  var tower = sample_tower(20, cars_on: [20, 19, 18, 17, 3])
  tower.book(1, 0)
  tower.book(5, 7_200)
  tower.advance(130)
  tower.report_late(1, 7_200)
  tower.book(2, 1_300)
  tower.book(3, 1_382)
  tower.book(4, 700)
  expect tower.lowerings().has(:lower(1, 20, 1))

  tower.collect(1)
  expect tower.movements().all(step => step.action.car() != 1)
  expect tower.promised(3) == 1_382
}

test "a canceled pickup is no longer fetched or lowered" {
  var tower = sample_tower(2, cars_on: [2])
  tower.book(1, seven)
  tower.cancel(1)
  expect tower.movements().is_empty()
  expect tower.cancel(1) fails :no_pickup
}

// Missed pickups

test "a driver who doesn't come holds the lift for five minutes, and then loses the pickup" {
  var tower = full_tower()
  for car in [1, 2] { tower.book(car, seven) }
  tower.advance(seven + 359)
  expect tower.place(1) == :entrance(1) and tower.missed.is_empty()

  // The journey back is listed before it begins, as every movement has to be.
  tower.advance(seven + 360)
  expect tower.under_way is none and tower.start_of(:put_back(1, 1)) == seven + 360
  expect tower.pickup(1) is none and tower.missed.get(1) == seven
  expect tower.promised(2) == seven + 360 + 14 + 2 + 18

  tower.book(1, tower.now)
  expect tower.missed.is_empty()
}

test "if nobody comes, every car ends up on its shelf again" {
  var tower = full_tower()
  for car in 1..=20 { tower.book(car, seven) }
  tower.advance(86_400)
  expect tower.layout == full_tower().layout
  expect tower.missed.size == 20 and tower.movements().is_empty()
}

test "a driver's word that they left is taken once the put-back has ended, however long ago" {
  var tower = full_tower()
  tower.book(1, seven)
  (late, is_home) = (each(360, 361, 373, 374, 400 * 86_400), each(false, true))
  tower.advance(seven + late)
  before = copy tower
  if late < 374 {
    expect tower.collect(1) fails :on_the_lift
    expect tower.park(1) fails :on_the_lift
    expect tower == before
  } else {
    if is_home { tower.park(1) } else { tower.collect(1) }
    expect tower.place(1) == :outside and tower.is_waiting(1) == is_home
  }
}

test "a driver's word that they left is taken while an overdue neighbour holds the lift" {
  var tower = full_tower()
  for car in 1..=3 { tower.book(car, seven) }
  tower.advance(seven + 600)
  before = copy tower
  if each(true, false) { tower.park(1) } else { tower.collect(1) }
  expect tower.place(1) == :outside and tower.place(2) == :entrance(2)
  expect tower.pickups == before.pickups
}

test "the shelf of a car that left unreported is lent only if the car could do without it" {
  var tower = sample_tower(2, cars_on: [2])
  height = each(sedan, minivan)
  tower.set_shelf(1, sample_shelf(1, minivan))
  tower.add_car(2, height, 1)
  tower.book(2, seven)
  tower.book(1, 2 * seven)
  tower.advance(seven + 600)
  tower.collect(2)
  expect tower.lowerings().has(:lower(1, 2, 1)) == (height == sedan)

  tower.advance(2 * seven - 1_200)
  tower.park(2)
  tower.advance(2 * seven)
  expect tower.place(2) == :shelf(if height == sedan { 2 } else { 1 })
}

// Spoiled towers

// What a faulty route might leave behind. The tests of the store's rules use these too, and they're
// here because only this module can spoil a Tower.
pub type Fault =
  | no_timetable
  | no_pickups
  | nothing_under_way
  | clock(Time)
  | layout(Layout)
  | routine_for(CarNumber)
  | extra_movement(action: Action, from_level: Int, to_level: Int)
  | moved_promise(car: CarNumber, by: Int)  // along with its movements

pub fn spoiled(sound: Tower, fault: Fault) -> Tower {
  var tower = copy sound
  match fault {
    :no_timetable => tower.timetable = Timetable(sample_lift)
    :no_pickups => tower.pickups = []
    :nothing_under_way => tower.under_way = none
    :clock(now) => tower.now = now
    :layout(layout) => tower.layout = layout
    :routine_for(car) => tower.routines[car] = daily_at(7)
    :extra_movement(action, from, to) =>
      tower.timetable.add(action, 2_000 * from, 2_000 * to, not_before: 0)
    :moved_promise(car, by) => {
      var work = tower.work()
      for edit pickup in work.pickups {
        if pickup.car == car { pickup = Pickup { ..pickup, promised: pickup.promised + by } }
      }

      tower.revise(work, :fact)
    }
  }

  tower
}

// As an older version could save it. Car 1 is to go up to shelf 1, so that car 2 can have shelf 2.
pub fn tower_with_a_raised_car() -> Tower {
  var tower = sample_tower(2, cars_on: [2])
  tower.set_shelf(1, sample_shelf(30))
  tower.set_shelf(20, sample_shelf(20))
  tower.add_car(2, sedan, 20)
  promises: List<(CarNumber, Time)> = [(1, seven), (2, seven + 82)]
  tower.arrange(promises, [:lower(1, 1, 3_600), :lower(2, 2, 3_600)], has_old_raise: true)
  tower
}

test "a saved timetable that can't be followed is replaced, and the stored cars still come" {
  good = tower_with_a_queue()
  var tower = each(
    spoiled(good, :no_timetable),
    spoiled(good, :extra_movement(:fetch(9, 3), 3, 0)),
    spoiled(good, :extra_movement(:park(1, 1), 0, 1)),
    Tower { ..good, pickups: good.pickups + [Pickup { car: 9, wanted: 0, promised: 2 * seven }] },
  )

  tower.advance(seven + 600)
  expect tower.plan_discarded_at == 0 and tower.passes_audit()
  expect views.of_schedule(tower).plan_discarded_at == "1970-01-01T09:00:00+09:00"
  tower.collect(1)
  expect tower.promised(2) == seven + 1_200
  expect tower.missed.get(3) == seven + 1_800 and not tower.is_waiting(3)

  tower.park(3)
  tower.book(3, 2 * seven)
  expect tower.passes_audit()
}

type Mistake =
  | fetch(Level, Level)
  | hand_over(Level)
  | park(Level, Level)
  | lower(Level, Level, Level)

test "whatever is added to a saved timetable, every later read passes the audit" (
  mistakes: List<Mistake>,
) {
  var saved = tower_with_a_queue()
  for mistake in mistakes {
    saved = match mistake {
      :fetch(car, from) => spoiled(saved, :extra_movement(:fetch(car, from), from, 0))
      :hand_over(car) => spoiled(saved, :extra_movement(:hand_over(car), 0, 0))
      :park(car, to) => spoiled(saved, :extra_movement(:park(car, to), 0, to))
      :lower(car, from, to) => spoiled(saved, :extra_movement(:lower(car, from, to), from, to))
    }
  }

  for time in seven..seven + 3_000 by 130 {
    var tower = copy saved
    tower.advance(time)
    expect tower.passes_audit()
    expect (tower.plan_discarded_at is none) == saved.passes_audit()
  }
}

// Routines

// 07:00 in Japan, on the day after a sample tower's first.
const next_morning = 22 * 3_600

test "a new routine keeps a pickup that it's too late to book again" {
  var tower = full_tower()
  tower.set_routine(1, daily_at(7))
  tower.advance(next_morning - 600)
  tower.set_routine(1, Routine { ..daily_at(7), skip: [2] })
  expect tower.promised(1) == next_morning
}

test "a routine pickup stands once its fetch has begun, and no sooner" {
  var tower = full_tower()
  tower.set_routine(20, daily_at(7))
  has_begun = each(false, true)
  tower.advance(next_morning - if has_begun { 89 } else { 90 })
  if each(true, false) { tower.set_routine(20, daily_at(8)) } else { tower.remove_routine(20) }
  expect (tower.pickup(20)?.promised == next_morning) == has_begun
}

test "a routine that has no time to book is accepted, and its car can still come home" {
  var tower = sample_tower(2, cars_on: [1])
  tower.add_car(2, sedan, none)
  tower.set_routine(1, daily_at(7))
  year_off = Routine { ..daily_at(7), skip: List.filled_by(367, day => day) }
  for car in [1, 2] { tower.set_routine(car, year_off) }
  tower.park(2)
  expect tower.is_waiting(2)
  tower.advance(30 * 86_400)
  expect tower.pickups.is_empty()
}

test "a routine carries on when a car that lost its turn to a bad timetable asks to park again" {
  var tower = spoiled(tower_with_a_queue(), :no_timetable)
  tower.advance(0)
  tower.set_routine(3, daily_at(7))
  expect tower.missed.has(3)
  tower.park(3)
  expect not tower.missed.has(3) and tower.promised(3) == next_morning
}

test "the pickup that follows a canceled one can be replaced, though the car is still down" {
  var tower = full_tower()
  for car in [20, 1] { tower.set_routine(car, daily_at(7)) }
  tower.advance(next_morning + each(-10, 10))
  tower.cancel(20)
  expect tower.place(20) == :entrance(20) and tower.promised(20) == next_morning + 86_400

  promise = tower.promised(1)
  tower.set_routine(20, daily_at(8))
  expect tower.promised(20) == next_morning + 3_600
  tower.remove_routine(20)
  expect tower.pickup(20) is none and tower.promised(1) == promise
  expect tower.start_of(:put_back(20, 20)) is not none
}

test "a routine pickup that's promised after midnight counts for the day that it was wanted" {
  var tower = full_tower()
  for car in [1, 20] { tower.set_routine(car, daily_at(23, 59)) }
  midnight = 15 * 3_600
  tower.advance(midnight)
  if each(true, false) {
    tower.cancel(20)
  } else {
    tower.set_routine(20, daily_at(23, 59).skipping(0))
  }

  expect tower.promised(20) == midnight - 60 + 86_400
}

// Extra time

test "extra time can be set in the queue, but not while the car is being parked or lowered" {
  var tower = sample_tower(2, cars_on: [])
  tower.add_car(1, sedan, none)
  tower.park(1)
  tower.book(1, seven)
  tower.set_extra_time(1, 120)
  tower.advance(each(1, 3_601))
  expect tower.set_extra_time(1, 0) fails :on_the_lift
}

test "extra time may fill the gap before a neighbour's fetch, but never delays it" {
  var tower = full_tower()
  tower.book(1, seven)
  tower.book(2, seven + 82 + 120)
  tower.set_extra_time(1, 120)
  before = copy tower
  expect tower.set_extra_time(1, 121) fails :promise_at_risk
  expect tower == before

  tower.cancel(1)
  tower.set_extra_time(1, 121)
  tower.book(1, seven)
  expect [2, 1].map(car => tower.promised(car) - seven) == [202, 202 + 76]
}

test "the only low shelf goes to the car that a neighbour's extra time would make late" {
  var tower = sample_tower(1, cars_on: [])
  for (level, at) in [(19, seven), (20, seven + 196)] {
    tower.set_shelf(level, sample_shelf(level))
    tower.add_car(level, sedan, level)
    tower.book(level, at)
  }

  expect tower.lowerings() == [:lower(19, 19, 1), :lower(20, 20, 19)]
  tower.set_extra_time(19, 120)
  expect tower.lowerings() == [:lower(20, 20, 1)]
}

test "a driver delays nobody until their extra time has run out" {
  var tower = full_tower()
  tower.set_extra_time(1, 600)
  for car in [1, 2] { tower.book(car, seven) }
  overdue = each(0, 1)
  tower.advance(seven + 660 + overdue)
  tower.collect(1)
  expect tower.promised(2) == seven + 682 + overdue
}

test "setting extra time doesn't make a routine book, even if it has a time to" {
  var tower = full_tower()
  tower.set_routine(1, Routine { ..daily_at(7), skip: List.filled_by(367, day => day) })
  tower.advance(30 * 86_400)
  tower.set_extra_time(1, 120)
  expect tower.pickups.is_empty()
}

// Corrections

test "a corrected car keeps its missed pickup unless it's away, and its routine books nothing" {
  var tower = sample_tower(2, cars_on: [1])
  tower.set_routine(1, daily_at(7))
  tower.advance(next_morning + 3_600)
  place: RealPlace = each(:away, :shelf(2))
  tower.correct_car(1, Correction { height_mm: sedan - 1, place })
  expect tower.missed.has(1) == (place is not :away) and tower.pickups.is_empty()
}

test "a waiting car whose shelf turns out to be taken waits for the lowering that a promise needs" {
  var tower = sample_tower(4, cars_on: [2, 3])
  for car in [3, 4] { tower.add_car(car, sedan, none) }
  for car in [1, 2] { tower.book(car, seven) }
  tower.park(3)
  expect tower.start_of(:park(3, 4)) == 0
  tower.correct_car(4, Correction { place: :shelf(4) })
  expect tower.promised(2) == seven + 76 and tower.start_of(:park(3, 3)) == 36
}

test "a car can't be recorded on a shelf that another is already on its way to" {
  var tower = sample_tower(2, cars_on: [2])
  tower.add_car(2, sedan, none)
  tower.book(1, seven)
  tower.advance(3_601)
  expect tower.correct_car(2, Correction { place: :shelf(1) }) fails :shelf_taken
}
