// A sample tower for the tests.
import ./layout { Height, Shelf }
import ./lift { Lift }

pub const sample_lift = Lift {
  loaded_mm_per_second: 500,
  empty_mm_per_second: 1_000,
  transfer_seconds: 10,
  boarding_seconds: 60,
}

pub const sedan = 1_550

// Shelves are 2 m apart, so each level is 4 s with a car and 2 s without.
pub fn sample_shelf(level: Int, max_height_mm: Height = sedan) -> Shelf {
  Shelf { elevation_mm: 2_000 * level, max_height_mm }
}
