// What happens when the lift is behind, and promises may have to move. `revise` plans again after a
// change, and `wait_for_driver` as the clock runs on. Both have the chores give way to the pickups.
import ../layout { CarNumber, Layout, ShelfNumber }
import ../movement { Time, shelvings }
import ../pickup { Pickup }
import ../timetable { Timetable }
import ./chore_orders { Gap, gaps_in, has_detour }
import ./planner { Plan }
import ./reshelve { reshelve }
import ./search { Search }
import ./work { Chore, Unplannable, Work }

// After a change

// Why promises may have to move: a driver is late, or the attendant has recorded a fact.
pub type Cause = driver | fact

// A late driver delays nobody for the sake of a later pickup. A fact costs the least that it can in
// all. Of plans that are as good, this is the first.
fn Cause.best(self, plans: [Plan], work: Work) -> read Plan? {
  match self {
    :driver => plans.min_by(plan => times(plan.pickups))
    :fact => plans.min_by(plan => plan.delay(work.pickups))
  }
}

fn times(pickups: [Pickup]) -> List<Time> { pickups.map(pickup => pickup.promised) }

// The best plan for the work, in which any promise that can no longer be kept has moved.
pub fn revise(search: Search, work: Work, cause: Cause) -> Plan? {
  claim if result is some(plan) { plan.serves(work.pickups) and search.admits(plan.timetable) }

  listed = search.listed_plan(work)
  var plans = search.plans(work, except: :as_before)
  if listed is some(plan) { plans.push(plan) }
  best = try cause.best(plans, work)
  if best.delay(work.pickups) == 0 { return best }

  // The listed plan may have lowerings that the others find no quiet period for. So once its other
  // chores have given way, it may be the best after all.
  var revised: List<Plan> = [best, give_way(search, work, best)]
  if listed is some(plan) and plan != best { revised.push(give_way(search, work, plan)) }
  cause.best(revised, work)
}

// While a driver is overdue

// Holds the lift until `now` for a driver who is overdue. A read does this without saving it, and
// a time that one read shows mustn't be earlier in the next. So every read takes the same steps,
// and each step starts from the promises that the last one left. The movements are pushed back
// until a chore is about to hold up a pickup, and are then revised in that very second.
pub fn wait_for_driver(layout: Layout, take saved: Plan, now: Time) -> Plan? {
  proved require saved.timetable.allows_extra_time(layout)
  claim if result is some(plan) { may_replace(plan, old saved, layout) }

  var plan = saved, was = copy plan.pickups
  while plan.timetable.overdue_since(now) is some(end) {
    spare = leeway(plan, was) else now - end
    search = Search(layout, plan.timetable, now: min(end + max(spare, 1), now))
    work = Work(plan.pickups, plan.timetable.movements)
    pushed = try search.listed_plan(work)
    was = plan.pickups
    plan = if spare > 0 { pushed } else { give_way(search, work, pushed) }
  }

  plan
}

// How much longer the first movement can last before a chore holds up a pickup, if one ever would.
// A pickup that has just slipped from where it `was` has only chores that it's better off with.
fn leeway(plan: Plan, was: [Pickup]) -> Int? {
  gaps = gaps_in(plan)
  for at, pickup in plan.pickups {
    if has_detour(gaps[at], pickup.car) and was.has(pickup) {
      return plan.timetable.idle_seconds(until: pickup.promised)
    }
  }

  none
}

// Giving way

// The planner keeps chores in order, and so has a pickup wait for all of them up to its own car's.
// This takes each late pickup in turn, and tries other orders of the chores to have it ready
// sooner. No pickup is made later for the sake of one that follows it.
fn give_way(search: Search, work: Work, take late: Plan) -> Plan {
  proved require late.serves(work.pickups)
  claim result.serves(work.pickups)
  claim identical(result, old late) or is_revision(result, search, work)

  var plan = late, gaps = gaps_in(plan)
  for at, pickup in work.pickups {
    invariant plan.serves(work.pickups) and gaps.size == work.pickups.size + 1
    invariant identical(plan, old late) or is_revision(plan, search, work)

    if not is_held_up(plan.pickups, work.pickups, gaps[at], at) { continue }

    listed = chore_orders.as_listed(gaps)
    orders = [
      chore_orders.unbooked_cars_last(gaps, at, plan.pickups),
      chore_orders.needed_first(gaps, at, plan, search.layout),
      chore_orders.own_car_only(gaps, at, pickup.car),
    ]

    for order in orders {
      if order != listed
          and plan_in_order(search, work, order, cannot_wait: pickup.car) is some(other)
          and times(other.pickups[..=at]) < times(plan.pickups[..=at]) {
        gaps = gaps_in(other)
        plan = other
      }
    }
  }

  plan
}

// Whether the pickup is late with chores just ahead of it. Its own car's parking doesn't count if
// the delay is only passed on, or a long queue would be reordered again for every car in it.
fn is_held_up(planned: [Pickup], promised: [Pickup], gap: Gap, at: Size) -> Bool {
  delay = planned[at].promised - promised[at].promised
  is_passed_on = at == 0 or delay == planned[at - 1].promised - promised[at - 1].promised
  delay > 0 and if is_passed_on { has_detour(gap, planned[at].car) } else { not gap.is_empty() }
}

fn plan_in_order(search: Search, work: Work, order: [Chore], cannot_wait: CarNumber) -> Plan? {
  claim if result is some(plan) {
    plan.serves(work.pickups) and is_revision(plan, search, work)
  }

  chores = reshelve(search.layout, order, cannot_wait) catch Unplannable {} { return none }
  if not has_same_cars(search.layout, work.chores, chores) { return none }
  search.listed_plan(Work { ..work, chores })
}

// No audit would notice a car that had lost its turn to drive in, so that's checked here.
fn has_same_cars(layout: Layout, was: [Chore], now: [Chore]) -> Bool {
  now.all(chore => was.any(listed => listed.car() == chore.car()))
    and was.all(
      listed => layout.is_stored(listed.car()) or now.any(chore => chore.car() == listed.car())
    )
}

// Terms for the claims

spec fn is_revision(plan: Plan, search: Search, work: Work) -> Bool {
  search.admits(plan.timetable)
    and keeps_cars(search.layout, work.chores.map(chore => chore.shelving()), plan.timetable)
}

spec fn may_replace(plan: Plan, saved: Plan, layout: Layout) -> Bool {
  plan.serves(saved.pickups)
    and plan.timetable.begins_like(saved.timetable)
    and plan.timetable.lift == saved.timetable.lift
    and plan.timetable.allows_extra_time(layout)
    and keeps_cars(layout, shelvings(saved.timetable.movements), plan.timetable)
}

// Whether no other car is given a shelf, and each that's waiting to drive in still gets one.
pub spec fn keeps_cars(layout: Layout, was: [(CarNumber, ShelfNumber?)], now: Timetable) -> Bool {
  shelves_no_other_car(was, now) and every before in was {
    layout.is_stored(before.0) or any after in shelvings(now.movements) { before.0 == after.0 }
  }
}

pub spec fn shelves_no_other_car(was: [(CarNumber, ShelfNumber?)], now: Timetable) -> Bool {
  every after in shelvings(now.movements) {
    any before in was { before.0 == after.0 }
  }
}
