// How the promises may differ after a change. Tower's claims and the store's rules are stated in
// these terms, and the code that makes the changes doesn't use them.
import ./layout { CarNumber }
import ./pickup { Pickup }

pub spec fn one_for_each_car(pickups: [Pickup]) -> Bool {
  every j in 0..pickups.size {
    every i in 0..j { pickups[i].car != pickups[j].car }
  }
}

pub fn none_is_earlier(was: [Pickup], now: [Pickup]) -> Bool {
  was.all(before => {
    now.all(after => after.car != before.car or after.promised >= before.promised)
  })
}

// Whether every promise still stands to the second, apart from this car's.
pub fn others_stand(was: [Pickup], now: [Pickup], car: CarNumber) -> Bool {
  was.all(promise => promise.car == car or now.has(promise))
}

// Whether the same car is booked for the same wanted time, whatever it's promised.
pub fn has_booking(pickups: [Pickup], booking: Pickup) -> Bool {
  pickups.any(pickup => pickup.car == booking.car and pickup.wanted == booking.wanted)
}

// Whether no booking was made, changed or dropped, apart from this car's.
pub fn same_bookings(was: [Pickup], now: [Pickup], except: CarNumber?) -> Bool {
  was.all(booking => booking.car == except or has_booking(now, booking))
    and now.all(booking => booking.car == except or has_booking(was, booking))
}
