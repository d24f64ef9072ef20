// The routes for a car. The attendant registers it, and then its resident may use it too.
import error
import json { Json }
import server/http { Request, Response, SignedIn, Staff }
import server/verbs { Verbs }
import ./access
import ./layout { CarNumber, Correction, Height, RealPlace, ShelfNumber }
import ./state { database, State }
import ./views { CarView }

pub fn add_routes(edit router: http.Router<Text>) {
  router.read("GET /cars", list_cars)
  router.write("POST /cars", register)
  router.read("GET /cars/:car", show_car)
  router.write("PATCH /cars/:car", correct)
  router.write("DELETE /cars/:car", unregister)
}

data CarList is Json { cars: List<CarView> }

fn list_cars(caller: SignedIn<Text>, request: Request) -> CarList {
  (now, accounts) = (Clock.now(), database.members())
  database.read(request, state => {
    permits = access.all_permits(state, caller)
    if permits.is_empty() { return CarList { cars: [] } }
    tower = state.tower_at(now)
    CarList {
      cars: permits.map(
        permit => views.of_car(tower, permit, state.resident_name(accounts, permit.car))
      ),
    }
  })
}

fn show_car(caller: SignedIn<Text>, request: Request, car: CarNumber) -> CarView {
  claim before State.tower_at(_, _) { access.permit_to_see(car: car) returned _ }

  (now, accounts) = (Clock.now(), database.members())
  database.read(request, state => {
    permit = access.permit_to_see(state, caller, car)
    views.of_car(state.tower_at(now), permit, state.resident_name(accounts, car))
  })
}

data NewCar is Json { number: CarNumber, resident: Text, height_mm: Height, shelf: ShelfNumber? }

fn register(caller: Staff<Text>, request: Request, new: NewCar) -> Response {
  database.write(request, caller, (state, tx) => {
    resident = error.check_field("resident", tx.members.by_name(new.resident), "has no account")
    changed =
      state.change_tower(tx.now, tower => tower.add_car(new.number, new.height_mm, new.shelf))
    state.owners.insert(new.number, resident.id)
    permit = access.permit_to_change(state, tx, new.number)
    http.json_of(201, views.of_car(changed, permit, resident.name))
  })
}

// What's left out stays as it was. Only the shelf may be null, for a car that's away.
data CarChanges { resident: Text?, height_mm: Height?, shelf: ShelfNumber?? }
CarChanges is Json { null_is_none = false }

fn CarChanges.correction(self) -> Correction {
  place: RealPlace = match @shelf {
    none => :as_recorded
    some(none) => :away
    some(some(number)) => :shelf(number)
  }

  Correction { height_mm: @height_mm, place }
}

fn correct(caller: Staff<Text>, request: Request, car: CarNumber, sent: CarChanges) -> Response {
  database.write(request, caller, (state, tx) => {
    permit = access.permit_to_change(state, tx, car)
    resident = sent.resident.map(
      name => error.check_field("resident", tx.members.by_name(name), "has no account")
    )
    changed = state.change_tower(tx.now, tower => tower.correct_car(permit.car, sent.correction()))
    if resident is some(member) { state.owners.put(car, member.id) }
    http.json_of(200, views.of_car(changed, permit, state.resident_name(tx.members, car)))
  })
}

fn unregister(caller: Staff<Text>, request: Request, car: CarNumber) -> Response {
  database.write(request, caller, (state, tx) => {
    permit = access.permit_to_change(state, tx, car)
    _ = state.change_tower(tx.now, tower => tower.remove_car(permit.car))
    state.owners.remove(car)
    http.empty(204)
  })
}
