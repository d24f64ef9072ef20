// A service that books car pickups from an automated parking tower. NOTES.md lists what must always
// hold, and README.md says what makes sure of each.
import cores
import settings
import system
import server/auth
import server/config
import server/http
import server/members
import server/saved_state
import ./accounts
import ./car_routes
import ./pickup_routes
import ./state { attendant_role, database }
import ./tower_routes
import ./views

// These show every car, so only the attendant's routes may send them.
claim never uses views.of_schedule except [tower_routes.show_schedule]
claim never uses views.of_tower except [tower_routes.show_tower]

// Each of these could get past the store's rule that the last attendant stays. The first skips the
// rules, and the second would let a resident's request remove or demote an attendant.
claim never uses members.delete_account
claim never uses members.allowed_by_app

fn add_routes(edit router: http.Router<Text>) {
  accounts.add_routes(edit router)

  // Planning for the largest tower comes close to the usual limit of 250 ms.
  router.with(http.Options { cpu: 1s }, group => {
    tower_routes.add_routes(edit group)
    car_routes.add_routes(edit group)
    pickup_routes.add_routes(edit group)
  })

  router.health("/healthz", () => true)
}

fn sign_in(request: http.SignInRequest) -> auth.SignIn<Text> {
  members.identify_caller(request, database.members())
}

fn main() {
  system.private_file_modes()  // so that this machine's other users can't read what it saves
  host = settings.host("HOST") else "127.0.0.1"
  port = settings.port("PORT") else 8080
  http_config = http.Config { max_body: 65_536, staff_role: attendant_role }

  // Check the settings first, since opening the data may upgrade it, and that can't be undone.
  http_config.validate(host)
  with saved_state.Store = database.open() {
    members.add_admin_from_env("ATTENDANT_NAME", "ATTENDANT_PASSWORD", database, attendant_role)
    cores.each(config.core_count(port), _ => {
      http.serve(
        host,
        port,
        http_config,
        sign_in,
        http.coded_errors,
        add_routes,
        store: database.upkeep(),
      )
    })
  }
}
