// The routes by which the attendant describes the tower.
import server/http { Request, Response, Staff }
import server/verbs { Verbs }
import ./lift { Lift }
import ./state { database }
import ./tower { Tower }

pub fn add_routes(edit router: http.Router<Text>) { router.write("PUT /lift", set_lift) }

fn set_lift(caller: Staff<Text>, request: Request, lift: Lift) -> Response {
  database.write(request, caller, (state, _) => {
    if edit state.tower is some(tower) { tower.set_lift(lift) } else { state.tower = Tower(lift) }
    http.json_of(200, lift)
  })
}
