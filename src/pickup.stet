import ./layout { CarNumber }
import ./movement { Time }

// A booking. At the promised time, the car is at the entrance and ready to drive out.
pub data Pickup { car: CarNumber, wanted: Time, promised: Time, from_routine: Bool = false }
  where wanted <= promised
