// Sample towers, and the other helpers that several files of tests share.
import random
import ./calendar { ClockTime }
import ./layout { Height, Shelf }
import ./lift { Lift }
import ./routine { Routine, Week }
import ./tower { Tower }

pub const sample_lift = Lift {
  loaded_mm_per_second: 500,
  empty_mm_per_second: 1_000,
  transfer_seconds: 10,
  boarding_seconds: 60,
}

pub const sedan = 1_550

// Shelves are 2 m apart, so each level is 4 s with a car and 2 s without.
pub fn sample_shelf(level: Int, max_height_mm: Height = sedan) -> Shelf {
  Shelf { elevation_mm: 2_000 * level, max_height_mm }
}

// Shelf n is on level n. The cars are sedans, and are numbered from 1.
pub fn sample_tower(levels: Int, cars_on: [Int]) -> Tower {
  var tower = Tower(sample_lift)
  for level in 1..=levels { tower.set_shelf(level, sample_shelf(level)) }
  for i, shelf in cars_on { tower.add_car(i + 1, sedan, shelf) }
  tower
}

pub const seven = 7 * 3_600

// Every shelf has a car, whose number is its level. Once the lift is at the entrance, bringing a
// car takes 6 s a level and 10 s more.
pub fn full_tower() -> Tower { sample_tower(20, cars_on: List.filled_by(20, i => i + 1)) }

// Cars 1 and 2 are booked. Car 3 is booked too, but is waiting to drive in.
pub fn tower_with_a_queue() -> Tower {
  var tower = sample_tower(4, cars_on: [1, 2])
  tower.add_car(3, sedan, none)
  tower.park(3)
  for car in 1..=3 { tower.book(car, seven + 600 * car) }
  tower
}

pub fn daily_at(hour: Int, minute: Int = 0) -> Routine {
  at = ClockTime { hour, minute }
  Routine { times: Week { mon: at, tue: at, wed: at, thu: at, fri: at, sat: at, sun: at } }
}

pub fn pick(edit rng: random.Rng, options: [Int]) -> Int { options[rng.below(options.size)] }
