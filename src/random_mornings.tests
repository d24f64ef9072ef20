// Plays random mornings on which most drivers are late, in a tower with lowerings to make and cars
// waiting to drive in. Each delay is compared with what leaving out some of those chores gives.
import random
import ./audit
import ./fairness
import ./layout { CarNumber, Shelf }
import ./planning/planner
import ./planning/work { Chore, Work }
import ./samples { pick, sample_lift, sedan }
import ./tower { Tower }

// The lowest shelves are vacant. Cars 1 to 7 are stored and booked, and 8 to 10 are out.
fn booked_tower(edit rng: random.Rng) -> Tower {
  var tower = Tower(sample_lift), level = 0
  vacant = 3 + rng.below(3)
  for number in 1..=vacant + 7 {
    level += pick(edit rng, [1, 1, 2, 5])
    max_height_mm = if number <= 3 { 2_000 } else { pick(edit rng, [sedan, 2_000, 2_000]) }
    tower.set_shelf(number, Shelf { elevation_mm: 2_000 * level, max_height_mm })
    if number > vacant {
      tower.add_car(number - vacant, pick(edit rng, [sedan, sedan, max_height_mm]), number)
    }
  }

  for car in 8..=10 {
    tower.add_car(car, pick(edit rng, [sedan, sedan, 2_000]), none)
  }

  var cars = List.filled_by(7, i => i + 1), at = 120
  rng.shuffle(edit cars)
  for car in cars {
    tower.book(car, at)
    at += pick(edit rng, [0, 0, 0, 240, 800, 900, 1_200])
  }

  tower
}

// It may then be booked too, for this morning or for tomorrow.
fn come_home(edit rng: random.Rng, edit tower: Tower, car: CarNumber) {
  tower.park(car)
  if rng.below(2) == 0 {
    tower.book(car, tower.now + pick(edit rng, [0, 900, 1_800, 86_400]))
  }
}

fn chores_of(tower: Tower) -> List<Chore> { Work([], tower.timetable.movements).chores }

fn delayed_cars(before: Tower, after: Tower) -> List<CarNumber> {
  after.pickups.filter_map(pickup => {
    was = try before.pickup(pickup.car)
    expect pickup.promised >= was.promised
    if pickup.promised > was.promised { pickup.car } else { none }
  })
}

// No other car drives in just ahead of a delayed pickup. None is lowered then either, unless the
// delayed car has yet to be parked, and so may need its shelf.
fn expect_no_detour(after: Tower, delayed: [CarNumber]) {
  var lowerings = 0, parked = List<CarNumber>()
  for step in after.timetable.movements {
    match step.action {
      :lower(_, _, _) => lowerings += 1
      :park(car, _) => parked.push(car)
      :hand_over(car) => {
        if delayed.has(car) {
          expect (lowerings == 0 or parked.has(car)) and parked.all(each => each == car)
        }

        (lowerings, parked) = (0, [])
      }
      else => {}
    }
  }
}

// No choice among the chores that were listed would have been better for one, and as good for all.
fn expect_no_needless_chore(before: Tower, after: Tower) {
  pickups = after.pickups.filter_map(pickup => before.pickup(pickup.car))
  work = Work(pickups, after.timetable.movements)
  var choices: List<List<Chore>> = [[]]
  for chore in chores_of(before) { choices += choices.map(chosen => chosen + [chore]) }

  start = after.timetable.cleared(sample_lift)
  for chores in choices {
    other = planner.plan(after.layout, start, after.now, Work { ..work, chores }, :as_before)
    if other is some(plan) and plan.pickups != after.pickups {
      expect any i in 0..pickups.size { plan.pickups[i].promised > after.pickups[i].promised }
    }
  }
}

fn expect_sound(before: Tower, after: Tower) {
  expect after.plan_discarded_at is none and audit.lowerings_go_down(after.timetable.movements)
  expect audit.is_possible(after.layout, after.timetable.movements)
  for car in 8..=10 { expect after.is_waiting(car) == before.is_waiting(car) }
}

// Reads the saved tower every second, while the lift waits for the next driver.
fn watch(saved: Tower, from: Int, until: Int) -> Tower {
  var seen = copy saved, slipping = List<CarNumber>()
  seen.advance(from)
  for time in from + 1..=until {
    var later = copy saved
    later.advance(time)
    expect_sound(seen, later)
    delayed = delayed_cars(seen, later)
    expect_no_detour(later, delayed)
    if delayed != slipping { expect_no_needless_chore(seen, later) }
    (seen, slipping) = (later, delayed)
  }

  seen
}

fn play_a_morning(seed: u64) {
  var rng = random.new(seed)
  var tower = booked_tower(edit rng), away: List<CarNumber> = [8, 9, 10]
  while tower.pickups.first() is some(next) and next.promised < 86_400 {
    tower.advance(next.promised)
    while rng.below(2) == 0 and away.pop() is some(car) { come_home(edit rng, edit tower, car) }

    // The driver is due out after 60 s, and is given up on after 360 s.
    late = pick(edit rng, [0, 60 + rng.below(300), 60 + rng.below(300), 359, 360])
    tower = watch(tower, next.promised + min(late, 60), until: next.promised + late)
    if late == 360 { continue }

    before = copy tower
    if rng.below(4) == 0 { tower.cancel(next.car) } else { tower.collect(next.car) }
    expect_sound(before, tower)
    expect fairness.does_one_thing(before, tower)
    delayed = delayed_cars(before, tower)
    expect_no_detour(tower, delayed)
    if not delayed.is_empty() { expect_no_needless_chore(before, tower) }
  }
}

test "a late driver delays nobody for a lowering or a neighbour's parking that could wait" (
  seed: u64,
) {
  set_time_limit(120s)
  for morning in 0..5 { play_a_morning(seed +% u64(morning)) }
}
