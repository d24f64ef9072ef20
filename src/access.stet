// Who may see and book a car. Routes that are only for the attendant take a `Staff` instead.
import error
import server/http { SignedIn }
import server/saved_state { Tx }
import ./layout { CarNumber }
import ./refusal { Refusal }
import ./state { attendant_role, State }

// The caller is this car's resident, or the attendant. A car can't be shown without one, and only
// this module can make one, from a caller that the server has signed in.
pub check Permit { pub readonly car: CarNumber }

pub spec fn is_entitled(state: State, member: Str, role: Int, car: CarNumber) -> Bool {
  if role >= attendant_role {
    state.owners.row(car) is not none
  } else {
    state.owners.row(car) is some(owner) and owner == member
  }
}

fn may_use(state: State, member: Str, role: Int, car: CarNumber) -> Bool {
  state.owners.get(car) is some(owner) and (owner == member or role >= attendant_role)
}

// Someone else's car gets 404, as if it didn't exist.
fn permit(state: State, member: Str, role: Int, car: CarNumber) -> Permit fails error.Error {
  claim if fails refusal { identical(refusal, Refusal.no_such_car.to_error()) }

  if not may_use(state, member, role, car) { fail Refusal.no_such_car.to_error() }
  Permit { car }
}

pub fn permit_to_see(state: State, caller: SignedIn<Text>, car: CarNumber) -> Permit {
  claim if is_entitled(state, caller.id, caller.role, car) {
    succeeds and result.car == car
  } else {
    fails
  }

  permit(state, caller.id, caller.role, car)
}

pub fn permit_to_change(state: State, tx: Tx, car: CarNumber) -> Permit {
  claim if is_entitled(state, tx.user_id, tx.role, car) {
    succeeds and result.car == car
  } else {
    fails
  }

  permit(state, tx.user_id, tx.role, car)
}

pub fn all_permits(state: State, caller: SignedIn<Text>) -> List<Permit> {
  claim every car: CarNumber {
    result.any(each => each.car == car) == is_entitled(state, caller.id, caller.role, car)
  }

  cars = state.owners.all().keys().filter(car => may_use(state, caller.id, caller.role, car))
  cars.map(car => Permit { car })
}
