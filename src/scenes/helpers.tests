// The tests in this folder are scenes, which run the real server on a simulated network, disk and
// clock. This is what they share.
import json
import time
import server/scenarios { Reply, TestClient, anonymous, as_user, move_clock }
import ../main
import ../samples { sample_lift, sample_shelf, sedan }

// The calendar and the server

// Every scene is in January 2027, in Japan's time. It begins at 20:00 on Sunday the 10th unless it
// gives a date, and any other time with no date is on Monday the 11th.
const sunday = 10
const monday = 11

pub fn timestamp(clock: Str, date: Int = monday) -> Text {
  "2027-01-{date.zero_pad(2)}T{clock}+09:00"
}

// The body of a booking, or of a report of being late.
pub fn at(clock: Str, date: Int = monday) -> Text {
  json.object().put("at", timestamp(clock, date)).finish()
}

// The service rounds its time up, so this leaves most of a second for the requests that follow.
pub fn set_clock(clock: Str, date: Int = monday) {
  target = time.parse(timestamp(clock, date)) else panic("that isn't a time")
  move_clock(target - Moment.from_ms(scenarios.checkpoint().at) - 900ms)
}

pub fn with_server(date: Int = sunday, scene: fn()) {
  with_clock_untouched(() => {
    set_clock("20:00:00", date)
    scene()
  })
}

// The library's searches use this, and so begin at 18:00 on 1 March. If the clock is set back for
// the request search, it still passes, but many of the requests that it replays get only a 401.
pub fn with_clock_untouched(scene: fn()) {
  attendant = ["ATTENDANT_NAME=sato", "ATTENDANT_PASSWORD=sato password"]
  scenarios.run(main.main, settings: attendant, scene)
}

// Setting up

pub fn sign_up(name: Str) -> TestClient {
  as_user(name).with_login(anonymous().post("/join", "name={name}&password={name}+password", :form))
}

pub fn log_in(name: Str) -> TestClient {
  as_user(name)
    .with_login(anonymous().post("/login", "name={name}&password={name}+password", :form))
}

pub fn up_to(last: Int) -> List<Int> { List.filled_by(last, i => i + 1) }

// Records the lift, the shelves and any cars, and returns Sato, the attendant. Each shelf is on the
// level of its number, and takes 2,000 mm, or 1,550 mm if it's `short`. Each car is given with its
// shelf, and is Sato's own.
pub fn build_tower(shelves: [Int], short: [Int] = [], cars: [(Int, Int?)] = []) -> TestClient {
  sato = log_in("sato")
  expect sato.put("/lift", json.encode(sample_lift)).status() == 200
  for level in shelves {
    shelf = sample_shelf(level, if short.has(level) { sedan } else { 2_000 })
    expect sato.put("/shelves/{level}", json.encode(shelf)).status() == 200
  }

  for (car, shelf) in cars { expect register(sato, car, shelf).status() == 201 }
  sato
}

// The car is away if it has no shelf.
pub fn register(
  caller: TestClient,
  car: Int,
  shelf: Int?,
  height: Int = 1_500,
  resident: Str = "sato",
) -> Reply {
  var fields = json.object().put("number", car).put("resident", resident).put("height_mm", height)
  if shelf is some(number) { fields = fields.put("shelf", number) }
  caller.post("/cars", fields.finish())
}

// Signs up a resident, whose car is on the shelf with its number unless another is given.
pub fn move_in(sato: TestClient, name: Str, car: Int, shelf: Int? = none) -> TestClient {
  resident = sign_up(name)
  expect register(sato, car, shelf else car, resident: name).status() == 201
  resident
}

// Ann's car 7 is on shelf 1, and Bob's car 8 is on shelf 2. Returns Sato, Ann and Bob.
pub fn ann_and_bob(shelves: [Int] = [1, 2]) -> (TestClient, TestClient, TestClient) {
  sato = build_tower(shelves)
  (sato, move_in(sato, "ann", 7, shelf: 1), move_in(sato, "bob", 8, shelf: 2))
}

pub fn book(driver: TestClient, cars: [Int], clock: Str) {
  for car in cars {
    expect driver.post("/cars/{car}/pickup", at(clock)).status() == 201
  }
}

pub const weekdays =
  `{"times":{"mon":"07:00","tue":"07:00","wed":"07:00","thu":"07:00","fri":"07:00"}}`

pub fn extra(seconds: Int) -> Text { json.object().put("seconds", seconds).finish() }

// Ann's car 7 is on shelf 2, Bob's 8 on 3 and Cy's 9 on 10. Ann books 07:00, and the others book
// `later`, which takes lowering Cy's car to shelf 1. It's then 06:59. Returns Sato.
pub fn book_behind_ann(later: Str, high_shelves: [Int], away: [Int]) -> TestClient {
  sato = build_tower([1, 2, 3, 10] + high_shelves, cars: [(7, 2), (8, 3), (9, 10)])
  for car in away { expect register(sato, car, shelf: none).status() == 201 }
  set_clock("06:59:00")
  book(sato, [7], "07:00:00")
  book(sato, [8, 9], later)
  sato
}

// Ann has until 07:09 to drive out, and Dee's car 4 may have come home at 07:00.
pub fn ann_takes_her_time(is_dee_home: Bool = true) -> TestClient {
  sato = book_behind_ann("07:14:00", high_shelves: [20], away: [4])
  expect promised_times(sato, [9]) == ["07:15:16"]
  expect sato.put("/cars/7/extra_time", extra(480)).status() == 200
  set_clock("07:00:00")
  if is_dee_home { expect sato.post("/cars/4/parking", "").status() == 201 }
  sato
}

// Reading replies

pub fn refusal_in(reply: Reply) -> Text { "{reply.status()} {reply.text_at("error")}" }

// Each car's promised time on Monday.
pub fn promised_times(caller: TestClient, cars: [Int]) -> List<Text> {
  cars.map(car => {
    promised = caller.get("/cars/{car}").text_at("pickup.promised")
    promised.trim_prefix("2027-01-11T").trim_suffix("+09:00")
  })
}

// The car and the new shelf of each listed movement that has this action.
pub fn listed(sato: TestClient, action: Str) -> List<(Int, Int)> {
  schedule = sato.get("/schedule")
  expect not schedule.contains("plan_discarded_at")
  steps = List.filled_by(schedule.int_at("movements.size"), i => "movements.{i}")
  steps
    .filter(step => schedule.text_at("{step}.action") == action)
    .map(step => (schedule.int_at("{step}.car"), schedule.int_at("{step}.to_shelf")))
}

pub fn expect_routine_pickup(car: Reply, date: Int, promised: Str = "07:00:00", status: Int = 200) {
  expect car.status() == status and car.json_at("pickup.from_routine") == "true"
  expect car.text_at("pickup.promised") == timestamp(promised, date)
}

pub fn expect_ordinary_pickup(car: Reply, date: Int, promised: Str, status: Int = 200) {
  expect car.status() == status and not car.contains("from_routine")
  expect car.text_at("pickup.promised") == timestamp(promised, date)
}

pub fn expect_no_pickup(car: Reply) { expect car.status() == 200 and not car.contains("promised") }
