// What a driver tells the tower. The attendant may do any of it for them. Each route replies with
// the car as it then stands.
import json { Json }
import time
import server/http { Request, Response, SignedIn }
import server/verbs { Verbs }
import ./access
import ./layout { CarNumber }
import ./lift { ExtraSeconds }
import ./movement { whole_seconds }
import ./refusal { Refusal }
import ./routine { Routine, Week }
import ./state { database, State }
import ./tower { Tower }
import ./views

pub fn add_routes(edit router: http.Router<Text>) {
  router.write("POST /cars/:car/pickup", book)
  router.write("DELETE /cars/:car/pickup", cancel)
  router.write("POST /cars/:car/pickup/late", report_late)
  router.write("POST /cars/:car/pickup/collected", collect)
  router.write("POST /cars/:car/parking", park)
  router.write("DELETE /cars/:car/parking", cancel_parking)
  router.write("PUT /cars/:car/routine", set_routine)
  router.write("DELETE /cars/:car/routine", remove_routine)
  router.write("PUT /cars/:car/extra_time", set_extra_time)
}

// With no time, it's for as soon as possible.
data Booking is Json { at: Moment? }

fn book(caller: SignedIn<Text>, request: Request, car: CarNumber, booking: Booking) -> Response {
  as_driver(caller, request, car, 201, (tower, own) => {
    tower.book(own, booking.at.map(at => whole_seconds(at)) else tower.now)
  })
}

fn cancel(caller: SignedIn<Text>, request: Request, car: CarNumber) -> Response {
  as_driver(caller, request, car, 200, (tower, own) => tower.cancel(own))
}

data Lateness is Json { at: Moment }

fn report_late(
  caller: SignedIn<Text>,
  request: Request,
  car: CarNumber,
  late: Lateness,
) -> Response {
  as_driver(
    caller,
    request,
    car,
    200,
    (tower, own) => tower.report_late(own, whole_seconds(late.at)),
  )
}

fn collect(caller: SignedIn<Text>, request: Request, car: CarNumber) -> Response {
  as_driver(caller, request, car, 200, (tower, own) => tower.collect(own))
}

fn park(caller: SignedIn<Text>, request: Request, car: CarNumber) -> Response {
  as_driver(caller, request, car, 201, (tower, own) => tower.park(own))
}

fn cancel_parking(caller: SignedIn<Text>, request: Request, car: CarNumber) -> Response {
  as_driver(caller, request, car, 200, (tower, own) => tower.cancel_parking(own))
}

data NewRoutine is Json { times: Week, skip: List<time.Date> = [] }

fn set_routine(
  caller: SignedIn<Text>,
  request: Request,
  car: CarNumber,
  new: NewRoutine,
) -> Response {
  routine = Routine { times: new.times, skip: new.skip.map(date => Int(date.day_number())) }
  as_driver(caller, request, car, 200, (tower, own) => tower.set_routine(own, routine))
}

fn remove_routine(caller: SignedIn<Text>, request: Request, car: CarNumber) -> Response {
  as_driver(caller, request, car, 200, (tower, own) => tower.remove_routine(own))
}

data ExtraTime is Json { seconds: ExtraSeconds }

fn set_extra_time(
  caller: SignedIn<Text>,
  request: Request,
  car: CarNumber,
  extra: ExtraTime,
) -> Response {
  as_driver(caller, request, car, 200, (tower, own) => tower.set_extra_time(own, extra.seconds))
}

// `change` is handed the car that was permitted, which is how the store's rules know whose it is.
fn as_driver(
  caller: SignedIn<Text>,
  request: Request,
  car: CarNumber,
  status: u16,
  change: fn(edit Tower, CarNumber) fails Refusal,
) -> Response {
  // The tower isn't asked about a neighbour's car, so its refusals can't tell anything of one.
  claim before State.tower_at(_, _) { access.permit_to_change(car: car) returned _ }

  database.write(request, caller, (state, tx) => {
    permit = access.permit_to_change(state, tx, car)
    changed = state.change_tower(tx.now, tower => change(edit tower, permit.car))
    http.json_of(status, views.of_car(changed, permit, state.resident_name(tx.members, car)))
  })
}
