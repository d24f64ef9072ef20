// The stored data. Every change to it has to pass the rules in rules.stet.
part rules

import server/members { Member, Members }
import server/saved_state { Tx }
import server/store
import ./audit
import ./fairness
import ./layout { CarNumber }
import ./movement { whole_seconds }
import ./pickup { Pickup }
import ./promises { has_booking, only_replacements_are_earlier }
import ./refusal { Refusal }
import ./tower { Tower }

// The role of the account that ATTENDANT_NAME creates. Residents have role 0.
pub const attendant_role = 1

// Whether someone besides the caller could run the tower.
pub fn has_other_attendant(tx: Tx) -> Bool {
  tx.members.list().items.any(member => member.id != tx.user_id and is_working_attendant(member))
}

fn is_working_attendant(member: Member) -> Bool {
  member.role >= attendant_role and not member.disabled
}

pub type State {
  pub tower: Tower? = none,  // There's none until the attendant has recorded its lift.
  pub owners: store.Table<CarNumber, Text> = store.Table(),  // each car's resident, by member id
}

pub State is store.Tables

pub const database = saved_state.Database<State>.new()

// Returns none if the car's resident has deleted their account.
pub fn State.resident_name(self, accounts: Members, car: CarNumber) -> Text? {
  accounts.get(try @owners.get(car))?.name
}

// The stored tower is as the last change left it. What the lift has done since then follows from
// its timetable, so it's worked out here, and nothing has to run in the background.
pub fn State.tower_at(self, now: Moment) -> Tower {
  var tower = @tower else fail Refusal.no_lift.to_error()
  tower.advance(whole_seconds(now))
  tower
}

// Returns the tower as the change leaves it.
pub fn State.change_tower(edit self, now: Moment, change: fn(edit Tower) fails Refusal) -> Tower {
  var tower = @tower_at(now)
  change(edit tower) catch refusal { fail refusal.to_error() }
  @tower = tower
  tower
}
