// The parking tower, and everything that can happen to it. Nothing here uses a port.
import server/store
import ./audit
import ./calendar { day_of }
import ./layout { CarNumber, Correction, Height, Layout, Shelf, ShelfNumber }
import ./lift { ExtraSeconds, Lift }
import ./movement { Action, Movement, Time, shelvings }
import ./pickup { Pickup }
import ./planning/planner { Plan }
import ./planning/reshelve { reshelve }
import ./planning/running_late { Cause }
import ./planning/search { Offer, Search }
import ./planning/work { Unplannable, Work }
import ./promises {
  all_stand_but_routine, has_booking, is_same_booking, none_is_earlier, one_for_each_car,
  only_replacements_are_earlier, others_stand, same_bookings,
}
import ./refusal { Refusal }
import ./routine { Routine, keeps_what_it_books, max_notice_days }
import ./timetable { Timetable }

const max_notice_seconds = max_notice_days * 24 * 3_600

// A client's clock may be a little behind ours.
const clock_skew_seconds = 60

// How long the lift waits for a driver, beyond the time that they have to drive out.
const patience_seconds = 5 * 60

pub type Tower {
  pub readonly now: Time = 0,
  pub readonly under_way: Movement? = none,
  pub readonly layout: Layout,  // as it will be once that movement ends
  pub readonly timetable: Timetable,
  pub readonly pickups: List<Pickup> = [],  // in the order of their promised times

  // The promised time that a driver wasn't seen at, until they book again or say that they left.
  pub readonly missed: Map<CarNumber, Time> = Map(),

  // When the timetable last failed its audit and was replaced, which takes a bug.
  pub readonly plan_discarded_at: Time? = none,

  pub readonly routines: Map<CarNumber, Routine> = Map(),
}
  // A car has one pickup at most.
  // allow(slow-guard): a tower has no more cars than shelves, which are limited.
  claim one_for_each_car(@pickups)
  // The timetable sets off from where the movement under way ends, once it has ended.
  claim if @under_way is some(step) {
    @timetable.first_stop == step.to and @timetable.free_from >= step.end
  }
  // Each handover allows the boarding time, and all of its car's extra time.
  claim @timetable.allows_extra_time(@layout)
  // A car's extra time stays as it was set.
  claim every pub method except [set_extra_time, remove_car] {
    @layout.has_extra_time_of(old @layout, except: none)
  }
  // A movement that has begun is never changed.
  claim every pub method { @carries_on_from(old self) }
  // Only time passing moves the lift.
  claim every pub method except [advance] {
    @now == old @now and @under_way == old @under_way and @timetable.begins_like(old @timetable)
  }
  // A promise never moves earlier. Only the exceptions replace one with an earlier booking.
  claim every pub method { only_replacements_are_earlier(old @pickups, @pickups) }
  claim every pub method except [book, cancel, set_routine] {
    none_is_earlier(old @pickups, @pickups)
  }
  // A routine books only times that it was given, and never on a day that's skipped.
  claim every pub method { @follows_routines_since(old @pickups) }
  // No promise moves or is dropped. Each of the exceptions has its own claims.
  claim every pub method except [
    advance,
    set_lift,
    remove_car,
    correct_car,
    book,
    report_late,
    cancel,
    collect,
    cancel_parking,
    set_routine,
    remove_routine,
  ] {
    every promise in old @pickups { @pickups.has(promise) }
  }

pub Tower is store.Row

// The movement that was under way hasn't been changed or cut short, and the next began after it.
spec fn Tower.carries_on_from(self, was: Tower) -> Bool {
  @now >= was.now
    and @timetable.free_from >= was.timetable.free_from
    and (@under_way == was.under_way
      or ((was.under_way?.end else 0) <= @now
        and if @under_way is some(step) { step.start >= was.timetable.free_from }))
}

// Each routine pickup was booked already, or else is for a time that its car's routine gives.
spec fn Tower.follows_routines_since(self, was: [Pickup]) -> Bool {
  every pickup in @pickups {
    if pickup.from_routine and not has_booking(was, pickup) {
      @routines.get(pickup.car) is some(routine) and routine.gives(pickup.wanted)
    }
  }
}

pub fn Tower.new(lift: Lift) -> Tower { Tower { layout: Layout(), timetable: Timetable(lift) } }

pub fn Tower.pickup(self, car: CarNumber) -> Pickup? {
  @pickups.first_where(pickup => pickup.car == car)
}

// Every movement that hasn't ended, in order.
pub fn Tower.movements(self) -> List<Movement> {
  claim every i in 1..result.size {
    result[i].from == result[i - 1].to and result[i].start >= result[i - 1].end
  }

  var all = copy @timetable.movements
  if @under_way is some(step) { all.insert(0, step) }
  all
}

pub fn Tower.is_moving(self, car: CarNumber) -> Bool { @under_way?.action.car() == car }

fn Tower.is_on_the_lift(self, car: CarNumber) -> Bool {
  @is_moving(car) or @layout.car_at_entrance() == car
}

// Whether the car is outside, waiting for its turn to drive in.
pub fn Tower.is_waiting(self, car: CarNumber) -> Bool {
  @timetable.movements.any(step => step.action is :park(parked, _) and parked == car)
}

fn Tower.is_away(self, car: CarNumber) -> Bool {
  not @layout.is_stored(car) and not @is_waiting(car)
}

// Time passing

// The lift follows its timetable by itself, except that a handover lasts until the driver is known
// to have left, or is given up on. A clock that's set back undoes nothing.
//
// Every request begins with this, and a read saves nothing, so the store's rules don't see what it
// works out. Each timetable is audited here instead, before it's followed or shown.
pub fn Tower.advance(edit self, time: Time) {
  claim never panics except [timetable.past_the_year_9999]
  claim @now == max(old @now, time)
  claim only_delayed(old @pickups, @pickups)  // So no routine books as time passes.
  claim @passes_audit() or @plan_discarded_at == @now

  @audit_or_start_afresh()
  while @pickups.first() is some(next) and @last_call(next) <= time {
    // However many drivers are given up on, promises only slip, and what has begun stays as it is.
    invariant only_delayed(old @pickups, @pickups) and @carries_on_from(old self)

    @run_until(@last_call(next))
    @give_up_on(next)
    @audit_or_start_afresh()
  }

  @run_until(time)
  @audit_or_start_afresh()
}

// Each pickup is one of the earlier ones, at its time or later.
spec fn only_delayed(was: [Pickup], now: [Pickup]) -> Bool {
  every after in now {
    any before in was {
      is_same_booking(before, after) and before.promised <= after.promised
    }
  }
}

fn Tower.last_call(self, pickup: Pickup) -> Int {
  pickup.due_out(@layout, @timetable.lift) + patience_seconds
}

fn Tower.give_up_on(edit self, missed: Pickup) {
  claim only_delayed(old @pickups, @pickups)
  claim (old self).may_follow(@timetable)

  @missed[missed.car] = missed.promised
  @pickups.retain(pickup => pickup.car != missed.car)
  @revise(@work(), :driver) catch _ { @start_afresh() }
}

fn Tower.run_until(edit self, time: Time) {
  // Between one missed pickup and the next, the clock chooses no shelves unless a driver is
  // overdue, and even then gives no other car one.
  claim @plan_discarded_at == @now
    or @has_shelves_of(old self)
    or any step in (old @timetable).movements { step.action is :hand_over(_) and step.end < @now }
  claim @plan_discarded_at == @now
    or running_late.shelves_no_other_car(shelvings(old @timetable.movements), @timetable)
  claim @now == max(old @now, time) and @carries_on_from(old self)
  claim only_delayed(old @pickups, @pickups)
  claim @layout.has_extra_time_of(old @layout, except: none)

  @now = max(@now, time)
  @begin_due_movements()
  if @timetable.overdue_since(@now) is not none {
    @wait_for_driver() catch Unplannable {} { @start_afresh() }
  }
}

fn Tower.begin_due_movements(edit self) {
  claim @now == old @now and @pickups == old @pickups
  claim every step in @timetable.movements { (old @timetable).movements.has(step) }
  claim @carries_on_from(old self) and @has_shelves_of(old self)
  claim @layout.has_extra_time_of(old @layout, except: none)

  while @timetable.movements.first() is some(next) and next.start < @now {
    invariant @carries_on_from(old self) and @has_shelves_of(old self)

    // A movement that can't be made is left overdue, for the audit to find.
    if next.action is :hand_over(_) or not @layout.apply(next.action) { break }
    @under_way = next
    @timetable.begin_first()
  }

  if @under_way is some(last) and last.end <= @now { @under_way = none }
}

// The shelves that cars have yet to be put on are the last of those that were planned.
spec fn Tower.has_shelves_of(self, was: Tower) -> Bool {
  (left, planned) = (shelvings(@timetable.movements), shelvings(was.timetable.movements))
  left.size <= planned.size and left == planned[planned.size - left.size..]
}

fn Tower.passes_audit(self) -> Bool {
  audit.is_possible(@layout, @timetable.movements)
    and audit.is_up_to_date(@timetable.movements, @now)
    and audit.keeps_promises(@timetable.movements, @pickups)
}

fn Tower.audit_or_start_afresh(edit self) {
  claim only_delayed(old @pickups, @pickups)
  claim (old self).may_follow(@timetable)
  claim @passes_audit() or @plan_discarded_at == @now

  if not @passes_audit() { @start_afresh() }
}

// Replaces a timetable that can't be followed. A panic would be met again by every later request,
// and nobody could get their car. So this makes the plan that needs no choice of shelf: the stored
// cars are fetched from where they are, and the cars that were waiting have to ask again.
fn Tower.start_afresh(edit self) {
  claim only_delayed(old @pickups, @pickups)
  claim (old self).may_follow(@timetable)
  claim @plan_discarded_at == @now

  @plan_discarded_at = @now
  for pickup in @pickups {
    if not @layout.is_stored(pickup.car) { @missed[pickup.car] = pickup.promised }
  }

  work = Work { pickups: @pickups.filter(pickup => @layout.is_stored(pickup.car)), chores: [] }
  @adopt(@search().listed_plan(work) else panic("a stored car can always be fetched"))
}

// What the attendant records

// A slower lift is a fact, so it's accepted even if promises have to move.
pub fn Tower.set_lift(edit self, lift: Lift) {
  claim same_bookings(old @pickups, @pickups, except: none)
  claim lift.is_slower_than(old @timetable.lift) or @pickups == old @pickups

  (work, is_slower) = (@work(), lift.is_slower_than(@timetable.lift))
  @timetable = @timetable.cleared(lift)
  if is_slower { @revise(work, :fact) } else { @replan_on_time(work) }
}

pub fn Tower.set_shelf(edit self, number: ShelfNumber, shelf: Shelf) {
  @change_layout(layout => layout.set_shelf(number, shelf))
}

pub fn Tower.remove_shelf(edit self, number: ShelfNumber) {
  @change_layout(layout => layout.remove_shelf(number))
}

pub fn Tower.add_car(edit self, car: CarNumber, height: Height, shelf: ShelfNumber?) {
  @change_layout(layout => layout.add_car(car, height, shelf))
}

// The car is taken to have gone, so its shelf may be used at once.
pub fn Tower.remove_car(edit self, car: CarNumber) {
  claim same_bookings(old @pickups, @pickups, except: car)
  claim others_stand(old @pickups, @pickups, car)
  claim @layout.has_extra_time_of(old @layout, except: car)
  claim if succeeds { @pickup(car) is none }

  if @is_on_the_lift(car) { fail Refusal.on_the_lift }
  @layout.remove_car(car)
  _ = @routines.swap_remove(car)
  _ = @missed.swap_remove(car)
  @replan_on_time(@work().without_car(car))
}

// A car's height and place are facts, so they're accepted even if promises have to move.
pub fn Tower.correct_car(edit self, car: CarNumber, correction: Correction) {
  claim if succeeds {
    @layout.is_corrected_from(old @layout, car, correction)
  } else {
    identical(self, old self)
  }

  // Nothing is booked or skipped. Only a car that's away loses its pickup, or its missed one.
  claim identical(@routines, old @routines)
  claim every other: CarNumber {
    other == car or @missed.get(other) == (old @missed).get(other)
  }

  claim if succeeds and correction.place is :away {
    same_bookings(old @pickups, @pickups, except: car)
      and @pickup(car) is none
      and not @missed.has(car)
  } else {
    same_bookings(old @pickups, @pickups, except: none) and identical(@missed, old @missed)
  }

  // A promise moves only if the car has another height, or is on another shelf.
  claim if @layout.cars.get(car)?.height_mm == (old @layout).cars.get(car)?.height_mm
      and (not @layout.is_stored(car)
        or @layout.cars.get(car)?.shelf() == (old @layout).cars.get(car)?.shelf()) {
    every promise in old @pickups {
      @pickups.has(promise) or (promise.car == car and correction.place is :away)
    }
  }

  was = @layout.cars.get(car) else fail Refusal.no_such_car
  if @is_on_the_lift(car) { fail Refusal.on_the_lift }
  if correction.height_mm is none and correction.place is :as_recorded { return }

  layout = @layout_after(changed => changed.correct_car(car, correction))
  var work = match correction.place {
    :as_recorded => @work()
    :away => @work().without_car(car)
    :shelf(_) => @work().without_parking(car)
  }

  var corrected = Tower { ..self, layout }
  if correction.place is :away { _ = corrected.missed.swap_remove(car) }
  is_resized = correction.height_mm is some(real) and real != was.height_mm
  is_misplaced = correction.place is :shelf(real) and was.shelf() != real
  if is_resized or is_misplaced {
    work.chores = reshelve(layout, work.chores) catch Unplannable {} { fail Refusal.no_room }
    corrected.revise(work, :fact)
  } else {
    corrected.replan_on_time(work)
  }

  self = corrected
}

fn Tower.change_layout(edit self, change: fn(edit Layout) fails Refusal) {
  layout = @layout_after(change)
  plan = Search(layout, @timetable, @now).punctual_plan(@work()) else fail Refusal.promise_at_risk
  @layout = layout
  @timetable = plan.timetable
}

// The layout as the change would leave it, which has to have room for every car that's out.
fn Tower.layout_after(self, change: fn(edit Layout) fails Refusal) -> Layout {
  var layout = copy @layout
  change(edit layout)
  if not layout.has_room_for_all() { fail Refusal.no_room }
  layout
}

// What a driver does

// Promises the first time from `wanted` on that delays nobody else. That takes the place of the
// car's routine pickup, unless that's on an earlier day.
pub fn Tower.book(edit self, car: CarNumber, wanted: Int) {
  // A new booking never breaks any other promise, and one that's refused breaks none.
  claim all_stand_but_routine(old @pickups, @pickups, car)
  claim if fails { @pickups == old @pickups }
  claim same_bookings(old @pickups, @pickups, except: car)
  claim if succeeds {
    any new in @pickups {
      new.car == car and new.promised >= new.wanted >= wanted and not new.from_routine
    }
  }

  is_replacing =
    @replaceable_pickup(car) is some(pickup) and day_of(pickup.wanted) >= day_of(max(wanted, @now))
  if @pickup(car) is not none and not is_replacing { fail Refusal.already_booked }
  if @is_away(car) { fail Refusal.not_parked }
  earliest = @earliest_for(wanted)
  offer = @search().first_offer(@work().without_pickup(car), car, earliest)
    else fail Refusal.promise_at_risk
  @pickups.retain(other => other.car != car)
  @accept(offer)
}

// The driver will come at `wanted` instead. They get the first time from then on that's free. The
// others are delayed only if the car has left its shelf, and there's no time to put it back.
pub fn Tower.report_late(edit self, car: CarNumber, wanted: Int) {
  claim same_bookings(old @pickups, @pickups, except: car)
  claim (old @layout).car_at_entrance() == car or others_stand(old @pickups, @pickups, car)
  claim if succeeds {
    any new in @pickups { new.car == car and new.promised >= wanted }
  }

  claim if succeeds {
    every promise in old @pickups { promise.car != car or not has_booking(@pickups, promise) }
  }

  pickup = @pickup(car) else fail Refusal.no_pickup
  if wanted <= pickup.promised { fail Refusal.not_later }
  earliest = @earliest_for(wanted)
  if @search().first_offer(@work().without_pickup(car), car, earliest) is some(offer) {
    @pickups.retain(other => other.car != car)
    @accept(offer)
  } else {
    @drop_pickup(car)
    @book(car, earliest)
  }

  @skip_day_if_routine(pickup)
}

// The car's routine, if it has one, then books its next time.
pub fn Tower.cancel(edit self, car: CarNumber) {
  claim same_bookings(old @pickups, @pickups, except: car)
  claim (old @layout).car_at_entrance() == car or others_stand(old @pickups, @pickups, car)
  claim if succeeds and @pickup(car) is some(next) {
    @routines.has(car) and next.from_routine and not has_booking(old @pickups, next)
  }

  pickup = @pickup(car) else fail Refusal.no_pickup
  @drop_pickup(car)
  @skip_day_if_routine(pickup)
  @book_from_routine(car)
}

fn Tower.drop_pickup(edit self, car: CarNumber) {
  claim same_bookings(old @pickups, @pickups, except: car)
  claim (old @layout).car_at_entrance() == car or others_stand(old @pickups, @pickups, car)
  claim if succeeds { @pickup(car) is none }

  work = @work().without_pickup(car)
  if @layout.car_at_entrance() == car { @revise(work, :driver) } else { @replan_on_time(work) }
}

fn Tower.earliest_for(self, wanted: Int) -> Time {
  if wanted < @now - clock_skew_seconds { fail Refusal.in_the_past }
  if wanted > @now + max_notice_seconds { fail Refusal.too_far_ahead }
  max(wanted, @now)
}

// The driver has driven out, so the lift is free. They may also say so after a missed pickup.
pub fn Tower.collect(edit self, car: CarNumber) {
  claim same_bookings(old @pickups, @pickups, except: car)
  claim if (old @missed).has(car) { @pickups == old @pickups }
  claim if succeeds and not (old @missed).has(car) {
    (old @layout).car_at_entrance() == car
      and (old self).pickup(car) is not none
      and @pickup(car) is none
  }

  claim if succeeds {
    @layout.cars.get(car)?.place == :outside and not @missed.has(car)
  }

  if @may_have_left(car) {
    @record_as_left(car)
    return @replan_on_time(@work())
  }

  if @pickup(car) is none { fail Refusal.no_pickup }
  if @is_moving(car) or not @layout.apply(:hand_over(car)) { fail Refusal.not_at_entrance }
  @revise(@work().without_car(car), :driver)
}

// A driver who leaves without reporting it looks just like one who never came.
fn Tower.may_have_left(self, car: CarNumber) -> Bool { @missed.has(car) and @layout.is_stored(car) }

// Takes the driver's word that they drove off. The caller plans the movements again.
fn Tower.record_as_left(edit self, car: CarNumber) {
  if @is_on_the_lift(car) { fail Refusal.on_the_lift }
  @layout.correct_car(car, Correction { place: :away })
  _ = @missed.swap_remove(car)
}

// The car has come home, and joins the queue to drive in.
pub fn Tower.park(edit self, car: CarNumber) {
  // A stored car loses its shelf only if its pickup was missed.
  claim (old @missed).has(car) or @layout == old @layout
  claim same_bookings(old @pickups, @pickups, except: car)

  if @may_have_left(car) { @record_as_left(car) }
  if @layout.cars.get(car)?.place != :outside or @is_waiting(car) { fail Refusal.not_away }
  work = @work()
  @replan_on_time(Work { ..work, chores: @search().chores_with_parking(work, car) })

  // A car that lost its turn to a discarded timetable still has a missed pickup here, which
  // would keep its routine paused.
  if @routines.has(car) { _ = @missed.swap_remove(car) }
  @book_from_routine(car)
}

// The car has left the queue, so any pickup that it had is canceled too.
pub fn Tower.cancel_parking(edit self, car: CarNumber) {
  claim same_bookings(old @pickups, @pickups, except: car)
  claim others_stand(old @pickups, @pickups, car)

  if not @is_waiting(car) { fail Refusal.not_waiting }
  @replan_on_time(@work().without_car(car))
}

// This applies to a pickup that's booked already, so it's refused if a neighbour would then be
// late.
pub fn Tower.set_extra_time(edit self, car: CarNumber, seconds: ExtraSeconds) {
  claim if succeeds {
    @layout.cars.get(car)?.extra_seconds == seconds
  } else {
    identical(self, old self)
  }

  claim @layout.has_extra_time_of(old @layout, except: car)
  claim @pickups == old @pickups and identical(@missed, old @missed)

  if @is_on_the_lift(car) { fail Refusal.on_the_lift }
  @change_layout(layout => layout.set_extra_time(car, seconds))
}

// Routines

pub fn Tower.set_routine(edit self, car: CarNumber, routine: Routine) {
  claim same_bookings(old @pickups, @pickups, except: car)
  claim all_stand_but_routine(old @pickups, @pickups, car)

  // It books only what was sent, and never gives up a promise just to book the same time again.
  claim every new in @pickups {
    (old @pickups).has(new)
      or (new.from_routine and routine.gives(new.wanted) and not has_booking(old @pickups, new))
  }

  // A driver who left unreported needs their missed pickup, and no new one, to come home.
  claim identical(@missed, old @missed) and identical(@layout, old @layout)
  claim if @missed.has(car) {
    every promise in @pickups { (old @pickups).has(promise) }
  }

  if routine.skip.any(day => day > day_of(@now) + max_notice_days) { fail Refusal.skip_too_far }
  if @replaceable_pickup(car) is some(pickup) and not routine.keeps(pickup.wanted, @now) {
    @replan_on_time(@work().without_pickup(car))
  }

  proof keeps_what_it_books(routine, @now)
  @routines[car] = routine.tidied(@now)
  @book_from_routine(car)
}

pub fn Tower.remove_routine(edit self, car: CarNumber) {
  claim same_bookings(old @pickups, @pickups, except: car)
  claim all_stand_but_routine(old @pickups, @pickups, car)
  claim identical(@missed, old @missed) and identical(@layout, old @layout)

  if not @routines.has(car) { fail Refusal.no_routine }
  if @replaceable_pickup(car) is not none { @replan_on_time(@work().without_pickup(car)) }
  _ = @routines.swap_remove(car)
}

// The car's routine pickup, until its fetch has begun. Where the car is doesn't tell us that, since
// it may have come down for an earlier pickup that was then canceled.
fn Tower.replaceable_pickup(self, car: CarNumber) -> Pickup? {
  pickup = try @pickup(car)
  awaits_fetch = @timetable.movements.any(step => step.action is :fetch(each, _) and each == car)
  if pickup.from_routine and awaits_fetch { pickup } else { none }
}

fn Tower.skip_day_if_routine(edit self, pickup: Pickup) {
  if pickup.from_routine and @routines.get(pickup.car) is some(routine) {
    @routines[pickup.car] = routine.skipping(day_of(pickup.wanted)).tidied(@now)
  }
}

// Books the routine's next time, if it can. It never refuses the request that it's a part of.
fn Tower.book_from_routine(edit self, car: CarNumber) {
  claim every promise in old @pickups { @pickups.has(promise) }
  claim every new in @pickups {
    (old @pickups).has(new)
      or (new.car == car
        and new.from_routine
        and not (old @missed).has(car)
        and (old self).pickup(car) is none
        and @routines.get(car) is some(routine)
        and routine.next_time(@now) == new.wanted)
  }

  claim identical(@missed, old @missed) and (old self).may_follow(@timetable)

  if @is_away(car) or @pickup(car) is not none or @missed.has(car) { return }
  wanted = @routines.get(car)?.next_time(@now) else return
  @accept(@search().first_offer(@work(), car, wanted, from_routine: true) else return)
}

// Planning

fn Tower.work(self) -> Work { Work(@pickups, @timetable.movements) }

fn Tower.search(self) -> Search { Search(@layout, @timetable, @now) }

fn Tower.accept(edit self, take offer: Offer) {
  proved require @pickup(offer.pickup.car) is none and @may_follow(offer.timetable)

  @pickups.insert(offer.slot, offer.pickup)
  @timetable = offer.timetable
  _ = @missed.swap_remove(offer.pickup.car)
}

// Whether a new timetable could take the place of this one.
spec fn Tower.may_follow(self, timetable: Timetable) -> Bool {
  timetable.begins_like(@timetable)
    and timetable.lift == @timetable.lift
    and timetable.allows_extra_time(@layout)
}

// Plans the movements again, and moves any promise that can no longer be kept.
fn Tower.revise(edit self, work: Work, cause: Cause) {
  proved require one_for_each_car(work.pickups)
  claim if succeeds {
    @pickups.size == work.pickups.size and planner.serves_in_order(@pickups, work.pickups)
  }

  claim if fails { identical(self, old self) }
  claim (old self).may_follow(@timetable)

  @adopt(running_late.revise(@search(), work, cause) else fail Refusal.no_room)
}

// Plans the movements again, for a change that's no excuse for moving a promise. The last plan's
// shelves should always do, and the random days expect that no fair request is refused here.
fn Tower.replan_on_time(edit self, work: Work) {
  proved require one_for_each_car(work.pickups)

  @timetable = @search().punctual_plan(work)?.timetable else fail Refusal.promise_at_risk
  @pickups = work.pickups
}

// Holds the lift for a driver who is overdue, and pushes the movements back. A chore that would
// hold up a pickup may be put off or given another shelf, and a lowering may be dropped.
fn Tower.wait_for_driver(edit self) {
  // No car joins or leaves the queue, and no other is lowered.
  claim running_late.keeps_cars(@layout, shelvings(old @timetable.movements), @timetable)
  claim only_delayed(old @pickups, @pickups)
  claim (old self).may_follow(@timetable)

  saved = Plan { timetable: @timetable, pickups: @pickups }
  @adopt(running_late.wait_for_driver(@layout, saved, @now) else fail Unplannable {})
}

fn Tower.adopt(edit self, take plan: Plan) {
  proved require one_for_each_car(plan.pickups) and @may_follow(plan.timetable)

  @pickups = plan.pickups
  @timetable = plan.timetable
}
