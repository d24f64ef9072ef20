// The routes for a car. The attendant registers it, and then its resident may use it too.
import error
import json { Json }
import server/http { Request, Response, SignedIn, Staff }
import server/verbs { Verbs }
import ./access
import ./layout { CarNumber, Height, ShelfNumber }
import ./state { database, State }
import ./views { CarView }

pub fn add_routes(edit router: http.Router<Text>) {
  router.read("GET /cars", list_cars)
  router.write("POST /cars", register)
  router.read("GET /cars/:car", show_car)
  router.write("DELETE /cars/:car", unregister)
}

data CarList is Json { cars: List<CarView> }

fn list_cars(caller: SignedIn<Text>, request: Request) -> CarList {
  (now, accounts) = (Clock.now(), database.members())
  database.read(request, state => {
    permits = access.all_permits(state, caller)
    if permits.is_empty() { return CarList { cars: [] } }
    tower = state.tower_at(now)
    CarList {
      cars: permits.map(
        permit => views.of_car(tower, permit, state.resident_name(accounts, permit.car))
      ),
    }
  })
}

fn show_car(caller: SignedIn<Text>, request: Request, car: CarNumber) -> CarView {
  claim before State.tower_at(_, _) { access.permit_to_see(car: car) returned _ }

  (now, accounts) = (Clock.now(), database.members())
  database.read(request, state => {
    permit = access.permit_to_see(state, caller, car)
    views.of_car(state.tower_at(now), permit, state.resident_name(accounts, car))
  })
}

data NewCar is Json { number: CarNumber, resident: Text, height_mm: Height, shelf: ShelfNumber? }

fn register(caller: Staff<Text>, request: Request, new: NewCar) -> Response {
  database.write(request, caller, (state, tx) => {
    resident = error.check_field("resident", tx.members.by_name(new.resident), "has no account")
    changed =
      state.change_tower(tx.now, tower => tower.add_car(new.number, new.height_mm, new.shelf))
    state.owners.insert(new.number, resident.id)
    permit = access.permit_to_change(state, tx, new.number)
    http.json_of(201, views.of_car(changed, permit, resident.name))
  })
}

fn unregister(caller: Staff<Text>, request: Request, car: CarNumber) -> Response {
  database.write(request, caller, (state, tx) => {
    permit = access.permit_to_change(state, tx, car)
    _ = state.change_tower(tx.now, tower => tower.remove_car(permit.car))
    state.owners.remove(car)
    http.empty(204)
  })
}
