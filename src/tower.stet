// The parking tower, and everything that can happen to it. Nothing here uses a port.
import server/store
import ./layout { CarNumber, Height, Layout, Shelf, ShelfNumber }
import ./lift { Lift }
import ./movement { Action, Movement, Time }
import ./pickup { Pickup }
import ./planner { Plan }
import ./refusal { Refusal }
import ./timetable { Timetable }

const max_notice_seconds = 366 * 24 * 3_600

// A client's clock may be a little behind ours.
const clock_skew_seconds = 60

pub type Tower {
  pub readonly now: Time = 0,
  pub readonly under_way: Movement? = none,
  pub readonly layout: Layout,  // as it will be once that movement ends
  pub readonly timetable: Timetable,
  pub readonly pickups: List<Pickup> = [],  // in the order of their promised times
}

pub Tower is store.Row

pub fn Tower.new(lift: Lift) -> Tower { Tower { layout: Layout(), timetable: Timetable(lift) } }

pub fn Tower.pickup(self, car: CarNumber) -> Pickup? {
  @pickups.first_where(pickup => pickup.car == car)
}

// Every movement that hasn't ended, in order.
pub fn Tower.movements(self) -> List<Movement> {
  var all = copy @timetable.movements
  if @under_way is some(step) { all.insert(0, step) }
  all
}

pub fn Tower.is_moving(self, car: CarNumber) -> Bool { @under_way?.action.car() == car }

// Time passing

// The lift follows its timetable by itself, except that a handover lasts until the driver is known
// to have left. A clock that's set back undoes nothing.
pub fn Tower.advance(edit self, time: Time) {
  @now = max(@now, time)
  while @timetable.movements.first() is some(next) and next.start < @now {
    if next.action is :hand_over(_) {
      if next.end < @now { @revise() }
      break
    }

    @carry_out(next.action)
    @under_way = next
    @timetable.begin_first()
  }

  if @under_way is some(last) and last.end <= @now { @under_way = none }
}

fn Tower.carry_out(edit self, action: Action) {
  if not @layout.apply(action) { panic("the timetable has only movements that can be made") }
}

// What the attendant records

// A slower lift is a fact, so it's accepted even if promises have to move.
pub fn Tower.set_lift(edit self, lift: Lift) {
  @timetable = @timetable.cleared(lift)
  @revise()
}

pub fn Tower.set_shelf(edit self, number: ShelfNumber, shelf: Shelf) {
  @change_layout(layout => layout.set_shelf(number, shelf))
}

pub fn Tower.remove_shelf(edit self, number: ShelfNumber) {
  @change_layout(layout => layout.remove_shelf(number))
}

pub fn Tower.add_car(edit self, car: CarNumber, height: Height, shelf: ShelfNumber?) {
  @change_layout(layout => layout.add_car(car, height, shelf))
}

pub fn Tower.remove_car(edit self, car: CarNumber) {
  if @is_moving(car) or @layout.car_at_entrance() == car { fail Refusal.on_the_lift }
  @layout.remove_car(car)
  @pickups.retain(pickup => pickup.car != car)
  @revise()
}

fn Tower.change_layout(edit self, change: fn(edit Layout) fails Refusal) {
  var layout = copy @layout
  change(edit layout)
  if not layout.has_room_for_all() { fail Refusal.no_room }
  @layout = layout
}

// What a driver does

// Promises the first time from `wanted` on that delays nobody else.
pub fn Tower.book(edit self, car: CarNumber, wanted: Int) {
  // A new booking never breaks an existing promise, whether it's accepted or not.
  claim every promise in old @pickups { @pickups.has(promise) }
  claim if succeeds {
    any new in @pickups { new.car == car and new.promised >= wanted }
  }

  if @pickup(car) is not none { fail Refusal.already_booked }
  if @layout.cars.get(car)?.shelf() is none { fail Refusal.not_parked }
  if wanted < @now - clock_skew_seconds { fail Refusal.in_the_past }
  if wanted > @now + max_notice_seconds { fail Refusal.too_far_ahead }

  earliest = max(wanted, @now)
  offer = @first_offer(car, earliest) else panic("there's always time after the last pickup")
  @pickups.insert(offer.slot, Pickup { car, wanted: earliest, promised: offer.promised })
  @timetable = offer.timetable
}

// The driver has driven out, so the lift is free.
pub fn Tower.collect(edit self, car: CarNumber) {
  if @pickup(car) is none { fail Refusal.no_pickup }
  if @is_moving(car) or @layout.car_at_entrance() != car { fail Refusal.not_at_entrance }
  @carry_out(:hand_over(car))
  @pickups.retain(pickup => pickup.car != car)
  @revise()
}

// Planning

// A place for a new pickup among the others, which keep their promised times.
data Offer { slot: Size, promised: Time, timetable: Timetable }

fn Tower.first_offer(self, car: CarNumber, wanted: Time) -> Offer? {
  first_slot = @pickups.count(pickup => pickup.promised <= wanted)
  for slot in first_slot..=@pickups.size {
    var asked = copy @pickups
    asked.insert(slot, Pickup { car, wanted, promised: wanted })
    plan = @plan(asked)
    promised = plan.pickups[slot].promised
    if plan.delay(asked) == promised - wanted {
      return Offer { slot, promised, timetable: plan.timetable }
    }
  }

  none
}

// Plans the movements again, and moves any promise that can no longer be kept.
fn Tower.revise(edit self) {
  plan = @plan(@pickups)
  @pickups = plan.pickups
  @timetable = plan.timetable
}

fn Tower.plan(self, pickups: [Pickup]) -> Plan {
  planner.plan(@layout, @timetable.cleared(@timetable.lift), @now, pickups)
}
