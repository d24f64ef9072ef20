// The stored data, and the rules that every change to it has to pass.
import server/members { Member, Members }
import server/saved_state { Tx }
import server/store
import ./audit
import ./fairness
import ./layout { CarNumber }
import ./movement { whole_seconds }
import ./pickup { Pickup }
import ./promises { has_booking, only_replacements_are_earlier }
import ./refusal { Refusal }
import ./tower { Tower }

// The role of the account that ATTENDANT_NAME creates. Residents have role 0.
pub const attendant_role = 1

// Whether someone besides the caller could run the tower.
pub fn has_other_attendant(tx: Tx) -> Bool {
  tx.members.list().items.any(member => member.id != tx.user_id and is_working_attendant(member))
}

fn is_working_attendant(member: Member) -> Bool {
  member.role >= attendant_role and not member.disabled
}

pub type State {
  pub tower: Tower? = none,  // There's none until the attendant has recorded its lift.
  pub owners: store.Table<CarNumber, Text> = store.Table(),  // each car's resident, by member id
}

pub State is store.Tables

pub const database = saved_state.Database<State>.new()

// Returns none if the car's resident has deleted their account.
pub fn State.resident_name(self, accounts: Members, car: CarNumber) -> Text? {
  accounts.get(try @owners.get(car))?.name
}

// The stored tower is as the last change left it. What the lift has done since then follows from
// its timetable, so it's worked out here, and nothing has to run in the background.
pub fn State.tower_at(self, now: Moment) -> Tower {
  var tower = @tower else fail Refusal.no_lift.to_error()
  tower.advance(whole_seconds(now))
  tower
}

// Returns the tower as the change leaves it.
pub fn State.change_tower(edit self, now: Moment, change: fn(edit Tower) fails Refusal) -> Tower {
  var tower = @tower_at(now)
  change(edit tower) catch refusal { fail refusal.to_error() }
  @tower = tower
  tower
}

// The rules don't ask access.stet, or a mistake there would be in them too.
fn State.is_resident_of(self, member: Str, car: CarNumber) -> Bool {
  @owners.get(car) is some(owner) and owner == member
}

// Whether each of these bookings that the other list lacks is for one of the member's cars.
fn State.owns_all_missing(self, member: Str, bookings: [Pickup], other: [Pickup]) -> Bool {
  bookings.all(booking => has_booking(other, booking) or @is_resident_of(member, booking.car))
}

pub State is saved_state.Stored {
  keeps_members = true

  fn rules(before: State, after: State, edit tx: Tx) {
    State { tower, owners } = after  // A new field won't compile until it's listed here.

    is_same_tower = tower?.timetable.lift == before.tower?.timetable.lift
      and tower?.layout.shelves == before.tower?.layout.shelves
      and owners.all_changes(before.owners, (_, _, _) => false)
    tx.guard_rule(
      "only the attendant changes the tower",
      tx.role >= attendant_role or is_same_tower,
    )

    // This asks nothing of a resident's change, so they're served even if there's no attendant.
    has_stepped_down = tx.role >= attendant_role
      and not (tx.members.get(tx.user_id) is some(caller) and is_working_attendant(caller))
    tx.guard_rule("the last attendant stays", not has_stepped_down or has_other_attendant(tx))

    tx.guard_rule("the tower is never removed", tower is not none or before.tower is none)
    some(current) = tower else return
    is_owned = owners.all().keys() == current.layout.cars.keys().sorted()
    tx.guard_rule("each registered car has an owner, and no other does", is_owned)
    tx.guard_rule(
      "only a registered car has a routine",
      current.routines.all((car, _) => current.layout.cars.has(car)),
    )

    // So a sign-up works even if the saved timetable is one that the next request will replace.
    if before.tower == current { return }

    movements = current.timetable.movements
    is_possible = audit.is_possible(current.layout, movements)
    tx.guard_rule("the lift can make its movements, and there's a shelf for every car", is_possible)
    tx.guard_rule(
      "no movement is planned for the past",
      audit.is_up_to_date(movements, current.now),
    )
    tx.guard_rule(
      "the movements keep every promise",
      audit.keeps_promises(movements, current.pickups),
    )

    var was = before.tower else return
    was.advance(whole_seconds(tx.now))

    // `Work.allows_lowering` explains the exception.
    tx.guard_rule(
      "a lowering takes its car down",
      audit.lowerings_go_down(movements) or not audit.lowerings_go_down(was.timetable.movements),
    )

    kept_lift = tx.keeps_rule(
      "only time passing moves the lift",
      fairness.leaves_the_lift_alone(was, current),
    )
    proved require kept_lift

    kept_not_earlier = tx.keeps_rule(
      "no promise moves earlier",
      only_replacements_are_earlier(was.pickups, current.pickups),
    )
    proved require kept_not_earlier

    kept_not_later = tx.keeps_rule(
      "a promise moves later only with cause",
      fairness.delays_only_with_cause(was, current),
    )
    proved require kept_not_later

    is_attendant = tx.role >= attendant_role
    tx.guard_rule(
      "only the attendant corrects a car",
      is_attendant or not fairness.corrects_a_car(was, current),
    )

    is_own_booking = before.owns_all_missing(tx.user_id, was.pickups, current.pickups)
      and before.owns_all_missing(tx.user_id, current.pickups, was.pickups)
    kept_own_booking =
      tx.keeps_rule("a resident books only their own car", is_attendant or is_own_booking)
    proved require kept_own_booking

    is_own_extra_time = current.layout.cars.all((number, car) => {
      car.extra_seconds == was.layout.extra_seconds(number)
        or before.is_resident_of(tx.user_id, number)
    })

    kept_own_extra_time =
      tx.keeps_rule("a resident sets only their own extra time", is_attendant or is_own_extra_time)
    proved require kept_own_extra_time

    // This also covers parking, which isn't proved.
    is_own_car =
      fairness.cars_acted_on(was, current).all(car => before.is_resident_of(tx.user_id, car))
    tx.guard_rule("a resident acts only for their own car", is_attendant or is_own_car)
    tx.guard_rule("a change does one thing", fairness.does_one_thing(was, current))
  }
}
