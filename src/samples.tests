// A sample tower for the tests.
import server/members
import server/saved_state { Tx }
import ./calendar { ClockTime }
import ./layout { Height, Shelf }
import ./lift { Lift }
import ./routine { Routine, Week }
import ./state { attendant_role, database }
import ./tower { Tower }

pub const sample_lift = Lift {
  loaded_mm_per_second: 500,
  empty_mm_per_second: 1_000,
  transfer_seconds: 10,
  boarding_seconds: 60,
}

pub const sedan = 1_550

// Shelves are 2 m apart, so each level is 4 s with a car and 2 s without.
pub fn sample_shelf(level: Int, max_height_mm: Height = sedan) -> Shelf {
  Shelf { elevation_mm: 2_000 * level, max_height_mm }
}

// Shelf n is on level n. The cars are sedans, and are numbered from 1.
pub fn sample_tower(levels: Int, cars_on: [Int]) -> Tower {
  var tower = Tower(sample_lift)
  for level in 1..=levels { tower.set_shelf(level, sample_shelf(level)) }
  for i, shelf in cars_on { tower.add_car(i + 1, sedan, shelf) }
  tower
}

pub fn daily_at(hour: Int, minute: Int = 0) -> Routine {
  at = ClockTime { hour, minute }
  Routine { times: Week { mon: at, tue: at, wed: at, thu: at, fri: at, sat: at, sun: at } }
}

// A change that Ann makes, with this role, while Sato has an attendant's account.
pub fn sample_tx(now: Moment, role: Int) -> Tx {
  var tx = saved_state.fake_tx("ann", now, role)
  sato = members.add_account(edit tx, "sato", members.no_password(), database)
  members.set_role(edit tx, sato.id, attendant_role, members.allowed_by_app(), database)
  tx
}
