// Runs the built server with the largest tower, in which every car is wanted at the same moment.
// Each booking then has to try every gap in the rush. Afterward, the server is killed, and has to
// come back with the same promises.
import exec
import json { Json }
import settings
import time
import web

const shelves = 200
const slowest_allowed = 2s

data Joined is Json { token: Text }
data Pickup is Json { car: Int, promised: Moment }
data Car is Json { pickup: Pickup }
data Schedule is Json { pickups: List<Pickup> }

// Starts the server, and waits until it says that it's ready.
fn start(data_folder: Literal) -> exec.Child {
  program = settings.program("PROGRAM") else panic("PROGRAM isn't set")
  options = exec.Start {
    output: :pipe,
    error: :discard,
    overrides: exec.any_environment(),
    settings: [
      exec.EnvVar { name: "DATA", value: "{data_folder}" },
      exec.EnvVar { name: "ATTENDANT_NAME", value: "sato" },
      exec.EnvVar { name: "ATTENDANT_PASSWORD", value: "sato password" },
    ],
  }

  :started(server) = exec.start(program, options) else panic("the server didn't start")
  if Exec.stream(server, :output)?.next() is none { panic("the server didn't start") }
  server
}

fn log_in() -> web.Client {
  url = settings.url("URL") else panic("URL isn't set")
  var api = web.Client { site: web.site(url) }
  login = json.object().put("name", "sato").put("password", "sato password").finish()
  api.auth = web.bearer_from_secret(copy api.post_json<Joined>("/login", login).token, url)
  api
}

fn put(api: web.Client, path: Url, body: json.Whole) {
  _ = api.request(path, web.Request { method: "PUT", body: :json(body) })
}

fn set_lift(api: web.Client, transfer_seconds: Int) {
  lift = json.object().put("loaded_mm_per_second", 1_500).put("empty_mm_per_second", 2_000)
  put(
    api,
    "/lift",
    lift.put("transfer_seconds", transfer_seconds).put("boarding_seconds", 45).finish(),
  )
}

// The first cars are on the top shelves, and the rest are outside.
fn build_tower(api: web.Client, stored: Int, outside: Int) {
  set_lift(api, transfer_seconds: 10)
  for number in 1..=shelves {
    shelf = json.object()
      .put("elevation_mm", 1_000 * number)
      .put("max_height_mm", 1_550 + number * 37 % 500)
    put(api, "/shelves/{number}", shelf.finish())
  }

  for number in 1..=stored + outside {
    var car = json.object()
      .put("number", number)
      .put("resident", "sato")
      .put("height_mm", 1_550 - number % 50)
    if number <= stored { car = car.put("shelf", shelves + 1 - number) }
    _ = api.post("/cars", :json(car.finish()))
  }
}

fn set_extra_time(api: web.Client, car: Int, seconds: Int, status: Int = 200) -> Duration {
  (began, body) = (Clock.monotonic(), json.object().put("seconds", seconds).finish())
  sent = api.send("/cars/{car}/extra_time", web.Request { method: "PUT", body: :json(body) })
  if not (sent is :response(reply) and reply.status == status) {
    panic("extra time got the wrong answer")
  }

  Clock.monotonic() - began
}

// Each of the `outside` cars comes home first if `is_queuing`, and is then booked too.
pub fn try_rush(name: Literal, stored: Int, outside: Int, is_queuing: Bool, extra: Int = 0) {
  var server = start(name)
  api = log_in()
  build_tower(api, stored, outside)
  if extra > 0 {
    for car in 1..=stored + outside { _ = set_extra_time(api, car, extra) }
  }

  booked = if is_queuing { stored + outside } else { stored }
  for car in stored + 1..=booked { _ = api.post("/cars/{car}/parking", :empty) }

  booking = json.object().put("at", time.format(Clock.now() + 24h)).finish()
  var promises = List<Pickup>(), slowest = 0s
  for car in 1..=booked {
    began = Clock.monotonic()
    promises.push(api.post_json<Car>("/cars/{car}/pickup", booking).pickup)
    slowest = max(slowest, Clock.monotonic() - began)
  }

  Console.print("{name}: the slowest of {booked} bookings took {slowest}")
  if slowest > slowest_allowed { panic("a booking was too slow") }

  // Nobody in the rush has room for more time, but they can ask for the same or less.
  var took = List<Duration>()
  for pickup in [promises[0], promises[stored / 2], promises[booked - 2]] {
    if extra == 0 { took.push(set_extra_time(api, pickup.car, 600, status: 409)) }
    for seconds in [extra, 0] { took.push(set_extra_time(api, pickup.car, seconds)) }
  }

  slowest = took.max() else panic("requests were sent")
  Console.print("{name}: the slowest request for extra time took {slowest}")
  if slowest > slowest_allowed { panic("a request for extra time was too slow") }

  _ = exec.stop(server, :kill, 0s)
  server = start(name)
  if api.get_json<Schedule>("/schedule").pickups != promises.sorted_by(pickup => pickup.promised) {
    panic("a promise has changed")
  }

  // The other routes have to cope with the whole rush too.
  _ = api.get("/tower")
  _ = api.get("/cars")
  late = json.object().put("at", time.format(promises[0].promised + 1s)).finish()
  _ = api.post("/cars/1/pickup/late", :json(late))
  _ = api.request("/cars/2/pickup", web.Request { method: "DELETE" })
  _ = api.request("/cars/3", web.Request { method: "DELETE" })
  correct_cars(name, api, booked)
  set_lift(api, transfer_seconds: 20)

  if exec.stop(server, :term, 10s) is not :exited(0) { panic("the server didn't stop cleanly") }
}

// Sends a request, and returns how long it took.
fn time_request(api: web.Client, method: Literal, path: Url, body: web.Body = :empty) -> Duration {
  began = Clock.monotonic()
  _ = api.request(path, web.Request { method, body })
  Clock.monotonic() - began
}

// The last car to be booked turns out to be on the shelf that car 3 had, and two others are
// corrected too.
fn correct_cars(name: Literal, api: web.Client, last: Int) {
  corrections: List<(Int, Text)> = [
    (last, "\{\"shelf\":{shelves - 2}\}"),
    (4, `{"height_mm":1550,"resident":"sato"}`),
    (5, `{"shelf":null}`),
  ]

  took = corrections.map(
    ((car, body)) => time_request(
      api,
      "PATCH",
      "/cars/{car}",
      :bytes("application/json", copy body.bytes),
    )
  )
  slowest = took.max() else panic("requests were sent")
  Console.print("{name}: the slowest correction took {slowest}")
  if slowest > slowest_allowed { panic("a correction was too slow") }
}

// Sets a weekly time that's some days off, with all but three of the year's weeks skipped.
fn set_routine(api: web.Client, car: Int, clock: Str) -> Duration {
  today = time.date(Clock.now())
  day = ["mon", "tue", "wed", "thu", "fri", "sat", "sun"][(today.weekday() + 2) % 7]
  skip = List.filled_by(345, i => today.plus_days(22 + i) else panic("that's a date"))
  routine = json.object().object("times", json.object().put(day, clock)).put("skip", skip).finish()
  time_request(api, "PUT", "/cars/{car}/routine", :json(routine))
}

// Every car has the same routine, and those that aren't stored all come home at once.
pub fn try_routines(name: Literal, stored: Int) {
  server = start(name)
  api = log_in()
  build_tower(api, stored, outside: shelves - stored)
  var took = List<Duration>()
  for car in 1..=shelves { took.push(set_routine(api, car, "07:00")) }

  for car in stored + 1..=shelves { took.push(time_request(api, "POST", "/cars/{car}/parking")) }
  promises = api.get_json<Schedule>("/schedule").pickups
  if promises.size != shelves { panic("a routine didn't book") }

  // Most of these give up a pickup, and then have to try every gap in the rush.
  at_seven = json.object().put("at", time.format(promises[0].promised)).finish()
  changed = [1, 100, 200]
  for car in changed {
    took.push(set_routine(api, car, "07:01"))
    took.push(time_request(api, "POST", "/cars/{car}/pickup", :json(at_seven)))
    for _ in 0..2 { took.push(time_request(api, "DELETE", "/cars/{car}/pickup")) }
    took.push(time_request(api, "DELETE", "/cars/{car}/routine"))
  }

  took.push(time_request(api, "GET", "/cars"))
  if api.get_json<Schedule>("/schedule").pickups
      != promises.filter(each => not changed.has(each.car)) {
    panic("a neighbour's promise has changed")
  }

  slowest = took.max() else panic("requests were sent")
  Console.print("{name}: the slowest of {took.size} requests took {slowest}")
  if slowest > slowest_allowed { panic("a request was too slow") }
  if exec.stop(server, :term, 10s) is not :exited(0) { panic("the server didn't stop cleanly") }
}

fn main() {
  try_rush("full", stored: 200, outside: 0, is_queuing: false)
  try_rush("a-third-out", stored: 134, outside: 66, is_queuing: false)
  try_rush("half-queuing", stored: 100, outside: 100, is_queuing: true)
  try_routines("routines-full", stored: 200)
}
