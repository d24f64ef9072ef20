// The lift's speeds, as the attendant records them.
import json { Json }

// Millimetres above the entrance.
pub type Elevation = Int where 0 <= it <= 200_000

// Millimetres a second.
pub type Speed = Int where 1 <= it <= 10_000

pub type Pause = Int where 1 <= it <= 3_600

// How much longer than the boarding time a driver has to drive out.
pub type ExtraSeconds = Int where 0 <= it <= 600

pub data Lift {
  loaded_mm_per_second: Speed,
  empty_mm_per_second: Speed,
  transfer_seconds: Pause,  // to slide a car on or off a shelf
  boarding_seconds: Pause,  // for a driver to drive in or out
} where loaded_mm_per_second <= empty_mm_per_second, "the lift can't be slower when it's empty"

pub Lift is Json

// Whether anything takes longer than it does with the other lift.
pub fn Lift.is_slower_than(self, other: Lift) -> Bool {
  @loaded_mm_per_second < other.loaded_mm_per_second
    or @empty_mm_per_second < other.empty_mm_per_second
    or @transfer_seconds > other.transfer_seconds
    or @boarding_seconds > other.boarding_seconds
}

// How long a journey takes, rounded up to a whole second.
pub fn travel_seconds(from: Elevation, to: Elevation, speed: Speed) -> Int {
  claim result * speed >= (to - from).abs()
  claim (result - 1) * speed < (to - from).abs()

  (to - from).abs().ceil_div(speed)
}

expect travel_seconds(0, 0, 500) == 0
expect travel_seconds(0, 2_000, 500) == 4
expect travel_seconds(2_001, 0, 500) == 5
