// Other orders for a plan's chores, each of which may have a late pickup ready sooner. `at` is that
// pickup's position. The chores keep their shelves here, so an order has to be reshelved.
import ../layout { CarNumber, Layout, ShelfNumber }
import ../movement { Movement }
import ../pickup { Pickup }
import ./planner { Plan }
import ./work { Chore, Work }

// The lowerings and parkings between two pickups.
pub type Gap = List<Movement>

// There's one before each pickup, and one after the last.
pub fn gaps_in(plan: Plan) -> List<Gap> {
  claim result.size == plan.pickups.size + 1

  var gaps = List<Gap>.filled(plan.pickups.size + 1, []), at = 0
  for step in plan.timetable.movements {
    match step.action {
      :park(_, _) | :lower(_, _, _) => gaps[at].push(step)
      :hand_over(car) => if plan.pickups.get(at)?.car == car { at += 1 }
      :empty | :fetch(_, _) | :put_back(_, _) => {}
    }
  }

  gaps
}

// Whether the gap has any chore but parking the car whose pickup is next.
pub fn has_detour(gap: Gap, car: CarNumber) -> Bool { gap.any(step => not parks(step, car)) }

fn parks(step: Movement, car: CarNumber) -> Bool {
  step.action is :park(parked, _) and parked == car
}

fn chores_in(movements: [Movement]) -> List<Chore> { Work([], movements).chores }

fn joined(gaps: [Gap]) -> List<Movement> { gaps.flat_map(gap => copy gap) }

pub fn as_listed(gaps: [Gap]) -> List<Chore> { chores_in(joined(gaps)) }

// The cars that have no pickup drive in once the other chores up to this pickup are done.
pub fn unbooked_cars_last(gaps: [Gap], at: Size, pickups: [Pickup]) -> List<Chore> {
  booked = Set.of(pickups.map(pickup => pickup.car))
  ahead = as_listed(gaps[..=at])
  ahead.filter(chore => chore is :lower(_, _, _) or booked.has(chore.car()))
    + ahead.filter(chore => chore is :park(car, _) and not booked.has(car))
    + as_listed(gaps[at + 1..])
}

// The chores that this pickup and the earlier ones need go ahead of the rest, along with any that
// free their shelves. Those cars' other lowerings are dropped.
pub fn needed_first(gaps: [Gap], at: Size, plan: Plan, layout: Layout) -> List<Chore> {
  turns = Map.of_pairs(List.filled_by(at + 1, turn => (plan.pickups[turn].car, turn)))
  var needed = List<Movement>(), rest = List<Movement>()
  var cars = Set.of([plan.pickups[at].car]), shelves = Set<ShelfNumber>()
  for step in reverse joined(gaps[..=at]) {
    (car, to, is_needed) = match step.action {
      :park(car, to) => (car, to, turns.has(car))
      :lower(car, from, to) => {
        is_rushed = turns.get(car) is some(turn)
          and planner.is_rushed(layout, plan.timetable.lift, plan.pickups, turn, from, step.from)
        (car, to, is_rushed or shelves.has(from))
      }
      else => continue
    }

    if is_needed or cars.has(car) {
      needed.push(step)
      cars.add(car)
      shelves.add(to)
    } else if not turns.has(car) {
      rest.push(step)
    }
  }

  soonest = planner.lowering_time(plan.pickups[at])
  chores_in(needed.reversed()).map(chore => chore.starting_by(soonest))
    + chores_in(rest.reversed())
    + as_listed(gaps[at + 1..])
}

// In this pickup's gap, its car is parked if it has to be, but isn't lowered. The rest is put off.
pub fn own_car_only(gaps: [Gap], at: Size, car: CarNumber) -> List<Chore> {
  as_listed(gaps[..at])
    + chores_in(gaps[at].filter(step => parks(step, car)))
    + chores_in(gaps[at].filter(step => step.action.car() != car))
    + as_listed(gaps[at + 1..])
}
