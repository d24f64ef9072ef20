// Who may see and book a car. Routes that are only for the attendant take a `Staff` instead.
import ./layout { CarNumber }
import ./refusal { Refusal }
import ./state { attendant_role, State }

pub fn may_use(state: State, member: Str, role: Int, car: CarNumber) -> Bool {
  state.owners.get(car) is some(owner) and (owner == member or role >= attendant_role)
}

// Someone else's car gets 404, as if it didn't exist.
pub fn permit(state: State, member: Str, role: Int, car: CarNumber) {
  if not may_use(state, member, role, car) { fail Refusal.no_such_car.to_error() }
}
