// How the promises may differ after a change. Tower's claims and the store's rules are stated in
// these terms, and the code that makes the changes doesn't use them.
import ./layout { CarNumber }
import ./pickup { Pickup }

pub spec fn one_for_each_car(pickups: [Pickup]) -> Bool {
  every j in 0..pickups.size {
    every i in 0..j { pickups[i].car != pickups[j].car }
  }
}

pub spec fn none_is_earlier(was: [Pickup], now: [Pickup]) -> Bool {
  was.all(before => {
    now.all(after => after.car != before.car or after.promised >= before.promised)
  })
}

pub fn only_replacements_are_earlier(was: [Pickup], now: [Pickup]) -> Bool {
  was.all(before => {
    now.all(after => {
      after.car != before.car or after.promised >= before.promised or is_replacement(before, after)
    })
  })
}

// Whether a new booking has taken a routine pickup's place, or a routine pickup a canceled one's.
fn is_replacement(before: Pickup, after: Pickup) -> Bool {
  (before.from_routine or after.from_routine) and not is_same_booking(before, after)
}

// Whether every promise still stands to the second, apart from this car's.
pub fn others_stand(was: [Pickup], now: [Pickup], car: CarNumber) -> Bool {
  was.all(promise => promise.car == car or now.has(promise))
}

// The same, but this car's promise stands too if it was booked by hand.
pub spec fn all_stand_but_routine(was: [Pickup], now: [Pickup], car: CarNumber) -> Bool {
  every promise in was {
    (promise.car == car and promise.from_routine) or now.has(promise)
  }
}

// Whether the same car is booked in the same way for the same wanted time, whatever it's promised.
pub fn is_same_booking(a: Pickup, b: Pickup) -> Bool {
  a.car == b.car and a.wanted == b.wanted and a.from_routine == b.from_routine
}

pub fn has_booking(pickups: [Pickup], booking: Pickup) -> Bool {
  pickups.any(pickup => is_same_booking(pickup, booking))
}

// Whether no booking was made, changed or dropped, apart from this car's.
pub fn same_bookings(was: [Pickup], now: [Pickup], except: CarNumber?) -> Bool {
  was.all(booking => booking.car == except or has_booking(now, booking))
    and now.all(booking => booking.car == except or has_booking(was, booking))
}
