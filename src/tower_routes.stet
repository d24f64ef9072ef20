// The routes by which the attendant describes the tower, and sees its schedule.
import server/http { Request, Response, Staff }
import server/verbs { Verbs }
import ./layout { Shelf, ShelfNumber }
import ./lift { Lift }
import ./state { database }
import ./tower { Tower }
import ./views { ScheduleView, TowerView }

pub fn add_routes(edit router: http.Router<Text>) {
  claim before http.Router.adds(_, route, _) { route.entry is :staff }

  router.read("GET /tower", show_tower)
  router.read("GET /schedule", show_schedule)
  router.write("PUT /lift", set_lift)
  router.write("PUT /shelves/:number", set_shelf)
  router.write("DELETE /shelves/:number", remove_shelf)
}

fn show_tower(_: Staff<Text>, request: Request) -> TowerView {
  now = Clock.now()
  database.read(request, state => views.of_tower(state.tower_at(now)))
}

// Residents can't see this, since it says when each of their neighbours goes out.
fn show_schedule(_: Staff<Text>, request: Request) -> ScheduleView {
  now = Clock.now()
  database.read(request, state => views.of_schedule(state.tower_at(now)))
}

fn set_lift(caller: Staff<Text>, request: Request, lift: Lift) -> Response {
  database.write(request, caller, (state, tx) => {
    if state.tower is none { state.tower = Tower(lift) }
    _ = state.change_tower(tx.now, tower => tower.set_lift(lift))
    http.json_of(200, lift)
  })
}

fn set_shelf(caller: Staff<Text>, request: Request, number: ShelfNumber, shelf: Shelf) -> Response {
  database.write(request, caller, (state, tx) => {
    _ = state.change_tower(tx.now, tower => tower.set_shelf(number, shelf))
    http.json_of(200, shelf)
  })
}

fn remove_shelf(caller: Staff<Text>, request: Request, number: ShelfNumber) -> Response {
  database.write(request, caller, (state, tx) => {
    _ = state.change_tower(tx.now, tower => tower.remove_shelf(number))
    http.empty(204)
  })
}
