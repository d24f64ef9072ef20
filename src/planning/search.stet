// Searches for plans, by trying the planner's strategies on the tower as it stands. Nothing here
// changes the tower, which decides what to do with each plan that's found.
import ../layout { CarNumber, Layout }
import ../movement { Time }
import ../pickup { Pickup }
import ../timetable { Timetable }
import ./planner { Plan, Strategy }
import ./work { Chore, Work }

pub type Search {
  pub readonly layout: read Layout,
  pub readonly start: Timetable,  // where and when the lift is free
  now: Time,
}
  claim @start.movements.is_empty()

// Its plans take the place of this timetable's movements.
pub fn Search.new(layout: Layout, timetable: Timetable, now: Time) -> Search {
  Search { layout, start: timetable.cleared(timetable.lift), now }
}

// Whether a timetable suits the lift and the cars that this search is for.
pub spec fn Search.admits(self, timetable: Timetable) -> Bool {
  timetable.begins_like(@start)
    and timetable.lift == @start.lift
    and timetable.allows_extra_time(@layout)
}

fn Search.plan(self, work: Work, strategy: Strategy) -> Plan? {
  planner.plan(@layout, @start, @now, work, strategy)
}

// The plan that does just the work's chores, in their order and on their shelves.
pub fn Search.listed_plan(self, work: Work) -> Plan? { @plan(work, :as_before) }

// Each strategy's plan, if it has one, from the most preferred to the least.
pub fn Search.plans(self, work: Work, except: Strategy? = none) -> List<Plan> {
  claim every made in result { made.serves(work.pickups) and @admits(made.timetable) }

  Strategy.all.filter_map(strategy => if strategy == except { none } else { @plan(work, strategy) })
}

// The most preferred plan that moves no promise.
pub fn Search.punctual_plan(self, work: Work) -> Plan? {
  needed = Work { ..work, chores: @needed_chores(work) }
  @plans(needed).first_where(plan => plan.delay(work.pickups) == 0)
}

// The chores, less each lowering that the promises can do without. The last is tried first, since
// an earlier one may only be there to free its shelf.
fn Search.needed_chores(self, work: Work) -> List<Chore> {
  var needed = copy work
  for at, chore in reverse work.chores {
    if chore is :park(_, _) { continue }
    _ = needed.chores.remove(at)
    if not @is_on_time_as_listed(needed) { needed.chores.insert(at, chore) }
  }

  needed.chores
}

fn Search.is_on_time_as_listed(self, work: Work) -> Bool {
  @listed_plan(work)?.delay(work.pickups) == 0
}

// The car is behind those that are waiting, and ahead of as many lowerings as the promises allow.
pub fn Search.chores_with_parking(self, take work: Work, car: CarNumber) -> List<Chore> {
  work.chores = @needed_chores(work)
  last_waiting = work.chores.find_last_where(chore => chore is :park(_, _)) else -1
  for turn in last_waiting + 1..work.chores.size {
    work.chores.insert(turn, :park(car, none))
    if @is_on_time_as_listed(work) { return work.chores }
    _ = work.chores.remove(turn)
  }

  work.chores + [:park(car, none)]
}

// A place for a new pickup among the others, which keep their promised times.
pub data Offer { slot: Size, pickup: Pickup, timetable: Timetable }

pub fn Search.first_offer(
  self,
  work: Work,
  car: CarNumber,
  wanted: Time,
  from_routine: Bool = false,
) -> Offer? {
  claim if result is some(offer) { offer.pickup.car == car and offer.pickup.wanted == wanted }
  claim if result is some(offer) { offer.pickup.from_routine == from_routine }
  claim if result is some(offer) { @admits(offer.timetable) }

  chores = @needed_chores(work)
  first_slot = work.pickups.count(pickup => pickup.promised <= wanted)
  for slot in first_slot..=work.pickups.size {
    var asked = Work { ..work, chores }
    asked.pickups.insert(slot, Pickup { car, wanted, promised: wanted, from_routine })

    // In these, all of the delay is the new pickup's own.
    fair = @plans(asked).filter(plan => {
      plan.delay(asked.pickups) == plan.pickups[slot].promised - wanted
    })

    best = fair.min_by(plan => plan.pickups[slot].promised) else continue
    pickup = Pickup { car, wanted, promised: best.pickups[slot].promised, from_routine }

    // Now that the time is settled, the other departures can have any low shelves that are left.
    filled = @punctual_plan(Work(best.pickups, best.timetable.movements)) else best
    return Offer { slot, pickup, timetable: filled.timetable }
  }

  none
}
