// A sample tower for the tests.
import ./lift { Lift }

pub const sample_lift = Lift {
  loaded_mm_per_second: 500,
  empty_mm_per_second: 1_000,
  transfer_seconds: 10,
  boarding_seconds: 60,
}
