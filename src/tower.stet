// The parking tower, and everything that can happen to it. Nothing here uses a port.
import server/store
import ./layout { CarNumber, Height, Layout, Shelf, ShelfNumber }
import ./lift { Lift }
import ./movement { Time }
import ./pickup { Pickup }
import ./planner { Plan }
import ./refusal { Refusal }
import ./timetable { Timetable }

const max_notice_seconds = 366 * 24 * 3_600

// A client's clock may be a little behind ours.
const clock_skew_seconds = 60

pub type Tower {
  pub readonly now: Time = 0,
  pub readonly layout: Layout,
  pub readonly timetable: Timetable,
  pub readonly pickups: List<Pickup> = [],  // in the order of their promised times
}

pub Tower is store.Row

pub fn Tower.new(lift: Lift) -> Tower { Tower { layout: Layout(), timetable: Timetable(lift) } }

pub fn Tower.pickup(self, car: CarNumber) -> Pickup? {
  @pickups.first_where(pickup => pickup.car == car)
}

// What the attendant records

// A slower lift is a fact, so it's accepted even if promises have to move.
pub fn Tower.set_lift(edit self, lift: Lift) {
  @timetable = @timetable.cleared(lift)
  @revise()
}

pub fn Tower.set_shelf(edit self, number: ShelfNumber, shelf: Shelf) {
  @change_layout(layout => layout.set_shelf(number, shelf))
}

pub fn Tower.remove_shelf(edit self, number: ShelfNumber) {
  @change_layout(layout => layout.remove_shelf(number))
}

pub fn Tower.add_car(edit self, car: CarNumber, height: Height, shelf: ShelfNumber?) {
  @change_layout(layout => layout.add_car(car, height, shelf))
}

pub fn Tower.remove_car(edit self, car: CarNumber) {
  @layout.remove_car(car)
  @pickups.retain(pickup => pickup.car != car)
  @revise()
}

fn Tower.change_layout(edit self, change: fn(edit Layout) fails Refusal) {
  var layout = copy @layout
  change(edit layout)
  if not layout.has_room_for_all() { fail Refusal.no_room }
  @layout = layout
}

// What a driver does

// Promises the first time from `wanted` on that delays nobody else.
pub fn Tower.book(edit self, car: CarNumber, wanted: Time) {
  // A new booking never breaks an existing promise, whether it's accepted or not.
  claim every promise in old @pickups { @pickups.has(promise) }
  claim if succeeds {
    any new in @pickups { new.car == car and new.promised >= wanted }
  }

  if @pickup(car) is not none { fail Refusal.already_booked }
  if @layout.cars.get(car)?.shelf() is none { fail Refusal.not_parked }
  if wanted < @now - clock_skew_seconds { fail Refusal.in_the_past }
  if wanted > @now + max_notice_seconds { fail Refusal.too_far_ahead }

  earliest = max(wanted, @now)
  offer = @first_offer(car, earliest) else panic("there's always time after the last pickup")
  @pickups.insert(offer.slot, Pickup { car, wanted: earliest, promised: offer.promised })
  @timetable = offer.timetable
}

// Planning

// A place for a new pickup among the others, which keep their promised times.
data Offer { slot: Size, promised: Time, timetable: Timetable }

fn Tower.first_offer(self, car: CarNumber, wanted: Time) -> Offer? {
  first_slot = @pickups.count(pickup => pickup.promised <= wanted)
  for slot in first_slot..=@pickups.size {
    var asked = copy @pickups
    asked.insert(slot, Pickup { car, wanted, promised: wanted })
    plan = @plan(asked)
    promised = plan.pickups[slot].promised
    if plan.delay(asked) == promised - wanted {
      return Offer { slot, promised, timetable: plan.timetable }
    }
  }

  none
}

// Plans the movements again, and moves any promise that can no longer be kept.
fn Tower.revise(edit self) {
  plan = @plan(@pickups)
  @pickups = plan.pickups
  @timetable = plan.timetable
}

fn Tower.plan(self, pickups: [Pickup]) -> Plan {
  planner.plan(@layout, @timetable.cleared(@timetable.lift), @now, pickups)
}
