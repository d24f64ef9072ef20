import ./layout { CarNumber, Layout }
import ./lift { Lift }
import ./movement { Time }

// A booking. At the promised time, the car is at the entrance and ready to drive out.
pub data Pickup { car: CarNumber, wanted: Time, promised: Time, from_routine: Bool = false }
  where wanted <= promised

// When the driver's time to drive out is up.
pub fn Pickup.due_out(self, layout: Layout, lift: Lift) -> Int {
  @promised + lift.boarding_seconds + layout.extra_seconds(@car)
}
