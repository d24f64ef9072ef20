// The rules that every change to the stored data has to pass, whichever route made it.
part of state

pub State is saved_state.Stored {
  keeps_members = true

  // This alone decides which groups of rules apply. Every rule in a group then runs.
  fn rules(before: State, after: State, edit tx: Tx) {
    State { tower, owners: _ } = after  // A new field won't compile until it's listed here.
    is_attendant = tx.role >= attendant_role

    if is_attendant { guard_attendant(edit tx) } else { guard_resident(before, after, edit tx) }
    tx.guard_rule("the tower is never removed", tower is not none or before.tower is none)
    if tower is some(now) { guard_records(after, now, edit tx) }

    // A tower that hasn't changed isn't audited. So a sign-up works even if the saved timetable
    // is one that the next request will replace.
    if tower is some(now) and before.tower != now {
      guard_timetable(now, edit tx)
      if before.tower is some(saved) {
        // What the clock has done since the last change doesn't count as a part of this one.
        var was = copy saved
        was.advance(whole_seconds(tx.now))

        // Keep a proved rule in this function. Without one, the groups' rules would have to be
        // proved here for any change at all, instead of for each route's.
        kept_lift = tx.keeps_rule(
          "only time passing moves the lift",
          fairness.leaves_the_lift_alone(was, now),
        )
        proved require kept_lift

        if not is_attendant { guard_residents_cars(before, was, now, edit tx) }
        guard_replanning(was, now, edit tx)
      }
    }
  }
}

// The records

fn guard_records(state: State, tower: Tower, edit tx: Tx) {
  is_owned = state.owners.all().keys() == tower.layout.cars.keys().sorted()
  tx.guard_rule("each registered car has an owner, and no other does", is_owned)

  is_registered = tower.routines.all((car, _) => tower.layout.cars.has(car))
  tx.guard_rule("only a registered car has a routine", is_registered)
}

// The timetable and the promises

fn guard_timetable(tower: Tower, edit tx: Tx) {
  movements = tower.timetable.movements
  is_possible = audit.is_possible(tower.layout, movements)
  tx.guard_rule("the lift can make its movements, and there's a shelf for every car", is_possible)
  tx.guard_rule("no movement is planned for the past", audit.is_up_to_date(movements, tower.now))
  tx.guard_rule("the movements keep every promise", audit.keeps_promises(movements, tower.pickups))
}

fn guard_replanning(was: Tower, now: Tower, edit tx: Tx) {
  // `Work.allows_lowering` explains the exception.
  has_old_raise = not audit.lowerings_go_down(was.timetable.movements)
  goes_down = audit.lowerings_go_down(now.timetable.movements)
  tx.guard_rule("a lowering takes its car down", goes_down or has_old_raise)

  kept_not_earlier = tx.keeps_rule(
    "no promise moves earlier",
    only_replacements_are_earlier(was.pickups, now.pickups),
  )
  proved require kept_not_earlier

  kept_not_later = tx.keeps_rule(
    "a promise moves later only with cause",
    fairness.delays_only_with_cause(was, now),
  )
  proved require kept_not_later

  tx.guard_rule("a change does one thing", fairness.does_one_thing(was, now))
}

// Who may do what

// This isn't asked of a resident's change, so they're served even if there's no attendant.
fn guard_attendant(edit tx: Tx) {
  stays = tx.members.get(tx.user_id) is some(caller) and is_working_attendant(caller)
  tx.guard_rule("the last attendant stays", stays or has_other_attendant(tx))
}

fn guard_resident(before: State, after: State, edit tx: Tx) {
  is_same_tower = after.tower?.timetable.lift == before.tower?.timetable.lift
    and after.tower?.layout.shelves == before.tower?.layout.shelves
    and after.owners.all_changes(before.owners, (_, _, _) => false)
  tx.guard_rule("only the attendant changes the tower", is_same_tower)
}

fn guard_residents_cars(before: State, was: Tower, now: Tower, edit tx: Tx) {
  tx.guard_rule("only the attendant corrects a car", not fairness.corrects_a_car(was, now))

  is_own_booking = before.owns_all_missing(tx.user_id, was.pickups, now.pickups)
    and before.owns_all_missing(tx.user_id, now.pickups, was.pickups)
  kept_own_booking = tx.keeps_rule("a resident books only their own car", is_own_booking)
  proved require kept_own_booking

  is_own_extra_time = now.layout.cars.all((number, car) => {
    car.extra_seconds == was.layout.extra_seconds(number)
      or before.is_resident_of(tx.user_id, number)
  })

  kept_own_extra_time =
    tx.keeps_rule("a resident sets only their own extra time", is_own_extra_time)
  proved require kept_own_extra_time

  // This also covers parking, which isn't proved.
  is_own_car = fairness.cars_acted_on(was, now).all(car => before.is_resident_of(tx.user_id, car))
  tx.guard_rule("a resident acts only for their own car", is_own_car)
}

// The rules don't ask access.stet, or a mistake there would be in them too.
fn State.is_resident_of(self, member: Str, car: CarNumber) -> Bool {
  @owners.get(car) is some(owner) and owner == member
}

// Whether each of these bookings that the other list lacks is for one of the member's cars.
fn State.owns_all_missing(self, member: Str, bookings: [Pickup], other: [Pickup]) -> Bool {
  bookings.all(booking => has_booking(other, booking) or @is_resident_of(member, booking.car))
}
