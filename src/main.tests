// These tests run the real server on a simulated network, disk and clock.
import json
import tasks
import time
import server/access_test { Customer }
import server/request_search
import server/scenarios {
  Reply, TestClient, anonymous, as_user, day, kill, move_clock, start, wait,
}
import server/two_worlds
import ./samples { daily_at, sample_lift, sample_shelf, sedan }

// Every scene is in January 2027, in Japan's time. It begins at 20:00 on Sunday the 10th unless it
// gives a date, and any other time with no date is on Monday the 11th.
const sunday = 10
const monday = 11

fn timestamp(clock: Str, date: Int = monday) -> Text { "2027-01-{date.zero_pad(2)}T{clock}+09:00" }

// The body of a booking, or of a report of being late.
fn at(clock: Str, date: Int = monday) -> Text {
  json.object().put("at", timestamp(clock, date)).finish()
}

// The service rounds its time up, so this leaves most of a second for the requests that follow.
fn set_clock(clock: Str, date: Int = monday) {
  target = time.parse(timestamp(clock, date)) else panic("that isn't a time")
  move_clock(target - Moment.from_ms(scenarios.checkpoint().at) - 900ms)
}

fn with_server(date: Int = sunday, scene: fn()) {
  with_clock_untouched(() => {
    set_clock("20:00:00", date)
    scene()
  })
}

// The library's searches use this, and so begin at 18:00 on 1 March. If the clock is set back for
// the request search, it still passes, but many of the requests that it replays get only a 401.
fn with_clock_untouched(scene: fn()) {
  attendant = ["ATTENDANT_NAME=sato", "ATTENDANT_PASSWORD=sato password"]
  scenarios.run(main, settings: attendant, scene)
}

fn sign_up(name: Str) -> TestClient {
  as_user(name).with_login(anonymous().post("/join", "name={name}&password={name}+password", :form))
}

fn log_in(name: Str) -> TestClient {
  as_user(name)
    .with_login(anonymous().post("/login", "name={name}&password={name}+password", :form))
}

fn up_to(last: Int) -> List<Int> { List.filled_by(last, i => i + 1) }

// Records the lift, the shelves and any cars, and returns Sato, the attendant. Each shelf is on the
// level of its number, and takes 2,000 mm, or 1,550 mm if it's `short`. Each car is given with its
// shelf, and is Sato's own.
fn build_tower(shelves: [Int], short: [Int] = [], cars: [(Int, Int?)] = []) -> TestClient {
  sato = log_in("sato")
  expect sato.put("/lift", json.encode(sample_lift)).status() == 200
  for level in shelves {
    shelf = sample_shelf(level, if short.has(level) { sedan } else { 2_000 })
    expect sato.put("/shelves/{level}", json.encode(shelf)).status() == 200
  }

  for (car, shelf) in cars { expect register(sato, car, shelf).status() == 201 }
  sato
}

// The car is away if it has no shelf.
fn register(
  caller: TestClient,
  car: Int,
  shelf: Int?,
  height: Int = 1_500,
  resident: Str = "sato",
) -> Reply {
  var fields = json.object().put("number", car).put("resident", resident).put("height_mm", height)
  if shelf is some(number) { fields = fields.put("shelf", number) }
  caller.post("/cars", fields.finish())
}

// Signs up a resident, whose car is on the shelf with its number unless another is given.
fn move_in(sato: TestClient, name: Str, car: Int, shelf: Int? = none) -> TestClient {
  resident = sign_up(name)
  expect register(sato, car, shelf else car, resident: name).status() == 201
  resident
}

// Ann's car 7 is on shelf 1, and Bob's car 8 is on shelf 2. Returns Sato, Ann and Bob.
fn ann_and_bob(shelves: [Int] = [1, 2]) -> (TestClient, TestClient, TestClient) {
  sato = build_tower(shelves)
  (sato, move_in(sato, "ann", 7, shelf: 1), move_in(sato, "bob", 8, shelf: 2))
}

fn book(driver: TestClient, cars: [Int], clock: Str) {
  for car in cars {
    expect driver.post("/cars/{car}/pickup", at(clock)).status() == 201
  }
}

test "only the attendant records the lift, and its speeds have to make sense" with scenarios {
  with_server(() => {
    (sato, lift) = (log_in("sato"), json.encode(sample_lift))
    expect anonymous().put("/lift", lift).status() == 401
    expect sign_up("ann").put("/lift", lift).status() == 403
    expect sato.put("/lift", lift.replace("500", "0")).status() == 400
    expect sato.put("/lift", lift.replace("500", "1001")).status() == 400
    expect sato.put("/lift", lift).int_at("loaded_mm_per_second") == 500
  })
}

test "shelves are recorded once there's a lift, and survive a crash" with scenarios {
  with_server(() => {
    sato = log_in("sato")
    expect sato.put("/shelves/1", json.encode(sample_shelf(1))).text_at("error") == "no_lift"
    expect sato.put("/lift", json.encode(sample_lift)).status() == 200
    for level in [3, 1, 2] {
      expect sato.put("/shelves/{level}", json.encode(sample_shelf(level))).status() == 200
    }

    expect sato.delete("/shelves/2").status() == 204
    expect sato.delete("/shelves/2").status() == 404
    kill()
    start([])
    tower = sato.get("/tower")
    expect tower.int_at("shelves.size") == 2
    expect tower.json_at("shelves.1") == `{"number":3,"elevation_mm":6000,"max_height_mm":1550}`
  })
}

test "a car is seen by its resident and the attendant, and by nobody else" with scenarios {
  with_server(() => {
    sato = build_tower(up_to(20))
    (ann, bob) = (move_in(sato, "ann", 19), move_in(sato, "bob", 20))
    expect ann.get("/cars/19").body
      == `{"number":19,"resident":"ann","height_mm":1500,"place":"shelf","shelf":19,"movements":[]}`
    expect bob.get("/cars/19").body == bob.get("/cars/18").body
    expect bob.get("/cars/19").status() == 404
    expect bob.get("/cars").int_at("cars.size") == 1 and sato.get("/cars").int_at("cars.size") == 2
    expect sato.get("/tower").int_at("shelves.18.car") == 19

    expect register(ann, 1, shelf: 1, resident: "ann").status() == 403
    expect register(sato, 1, shelf: 1, resident: "nobody").text_at("field") == "resident"
    expect register(sato, 1, shelf: 20, resident: "ann").text_at("error") == "shelf_taken"

    expect ann.delete("/cars/19").status() == 403
    expect sato.delete("/cars/19").status() == 204
    expect register(sato, 19, shelf: 19, resident: "bob").status() == 201
    expect ann.get("/cars/19").status() == 404
  })
}

test "a booked car comes down for its driver, even across a crash" with scenarios {
  with_server(() => {
    sato = build_tower(up_to(20))
    (ann, bob) = (move_in(sato, "ann", 1), move_in(sato, "bob", 2))
    booked = ann.post("/cars/1/pickup", at("07:00:00"))
    expect booked.status() == 201 and booked.text_at("pickup.promised") == timestamp("07:00:00")
    expect bob.post("/cars/1/pickup", at("08:00:00")).status() == 404

    second = bob.post("/cars/2/pickup", `{"at":"2027-01-10T22:00:00Z"}`)
    expect second.text_at("pickup.wanted") == timestamp("07:00:00")
    expect second.text_at("pickup.promised") == timestamp("07:01:22")
    expect second.int_at("movements.size") == 2
    expect bob.get("/schedule").status() == 403
    expect sato.get("/schedule").json_at("movements.1")
      == `{"action":"fetch","car":1,"from_shelf":1,"from_mm":2000,"to_mm":0,`
        + `"start":"2027-01-11T06:59:46+09:00","end":"2027-01-11T07:00:00+09:00"}`

    kill()
    start([])
    set_clock("06:59:50")
    expect ann.get("/cars/1").text_at("place") == "lift"
    expect ann.post("/cars/1/pickup/collected", "").text_at("error") == "not_at_entrance"
    set_clock("07:00:20")
    expect ann.get("/cars/1").text_at("place") == "entrance"
    expect bob.post("/cars/1/pickup/collected", "").status() == 404
    expect sato.post("/cars/1/pickup/collected", "").text_at("place") == "away"
    expect sato.get("/schedule").int_at("pickups.size") == 1
  })
}

test "a booking's time may be left out, but can't be past, far off or malformed" with scenarios {
  with_server(() => {
    ann = move_in(build_tower(up_to(20)), "ann", 1)
    expect ann.post("/cars/1/pickup", `{"at":"0001-01-01T00:00:00Z"}`).text_at("error")
      == "in_the_past"
    expect ann.post("/cars/1/pickup", `{"at":"9999-12-31T23:59:59Z"}`).text_at("error")
      == "too_far_ahead"
    expect ann.post("/cars/1/pickup", `{"at":"07:00"}`).text_at("field") == "at"
    expect ann.post("/cars/1/pickup", `{}`)
      .text_at("pickup.promised")
      .starts_with("2027-01-10T20:00:")
  })
}

test "a car that comes home waits for the lift, and is then stored" with scenarios {
  with_server(() => {
    sato = build_tower(up_to(20))
    (ann, bob) = (move_in(sato, "ann", 1), sign_up("bob"))
    expect register(sato, 2, shelf: none, resident: "bob").text_at("place") == "away"
    expect ann.post("/cars/1/pickup", `{}`).status() == 201
    expect bob.post("/cars/2/parking", "").text_at("place") == "waiting"
    expect bob.delete("/cars/2/parking").text_at("place") == "away"
    expect bob.post("/cars/2/parking", "").int_at("movements.0.to_shelf") == 20

    wait(30s)
    expect ann.post("/cars/1/pickup/collected", "").status() == 200
    wait(3m)
    expect bob.get("/cars/2").int_at("shelf") == 20
  })
}

test "when a driver is late, the promises and the movements are revised" with scenarios {
  with_server(() => {
    sato = build_tower(up_to(20))
    (ann, bob) = (move_in(sato, "ann", 19), move_in(sato, "bob", 20))
    _ = ann.post("/cars/19/pickup", at("07:00:00"))
    booked = bob.post("/cars/20/pickup", at("07:00:00"))
    expect booked.text_at("pickup.promised") == timestamp("07:01:16")
    expect booked.text_at("movements.0.action") == "lower"

    set_clock("07:01:30")
    expect bob.get("/cars/20").text_at("pickup.promised") == timestamp("07:01:46")
    late = ann.post("/cars/19/pickup/late", at("07:30:00"))
    expect late.text_at("pickup.promised") == timestamp("07:30:00")
    expect late.text_at("movements.0.action") == "put_back"
    expect late.int_at("movements.0.to_shelf") == 2
    expect bob.get("/cars/20").text_at("pickup.promised") == timestamp("07:02:04")

    expect ann.delete("/cars/19/pickup").status() == 200
    expect sato.get("/schedule").int_at("pickups.size") == 1
  })
}

test "a driver can see that they missed their pickup" with scenarios {
  with_server(() => {
    ann = move_in(build_tower(up_to(20)), "ann", 1)
    _ = ann.post("/cars/1/pickup", at("07:00:00"))
    set_clock("07:10:00")
    car = ann.get("/cars/1")
    expect car.text_at("missed_pickup") == timestamp("07:00:00") and car.int_at("shelf") == 1
    expect ann.delete("/cars/1/pickup").text_at("error") == "no_pickup"
  })
}

fn expect_only_movement(car: Reply, action: Str, from: Str, until: Str) {
  expect car.int_at("movements.size") == 1 and car.text_at("movements.0.action") == action
  expect car.text_at("movements.0.start") == timestamp(from)
  expect car.text_at("movements.0.end") == timestamp(until)
}

test "a driver who left without reporting it is given a turn to drive in" with scenarios {
  with_server(() => {
    (sato, ann, _) = ann_and_bob([1, 2, 20])
    book(ann, [7], "07:00:00")
    set_clock("18:00:00")
    caller = if each(true, false) { ann } else { sato }
    car = caller.post("/cars/7/parking", "")
    expect car.status() == 201
    expect car.text_at("place") == "waiting" and not car.contains("missed_pickup")
    expect_only_movement(car, "park", from: "18:00:02", until: "18:02:32")
    expect car.int_at("movements.0.to_shelf") == 20
    expect not sato.get("/tower").json_at("shelves.0").contains("car")
  })
}

fn refusal_in(reply: Reply) -> Text { "{reply.status()} {reply.text_at("error")}" }

test "a driver may report having left after their pickup was missed" with scenarios {
  with_server(() => {
    (_, ann, _) = ann_and_bob([1, 2, 20])
    book(ann, [7], "07:00:00")
    set_clock("07:30:00")
    car = ann.post("/cars/7/pickup/collected", "")
    expect car.status() == 200
    expect car.text_at("place") == "away" and not car.contains("missed_pickup")

    kill()
    start([])
    expect ann.get("/cars/7").body == car.body
    expect refusal_in(ann.post("/cars/7/pickup/collected", "")) == "404 no_pickup"
    expect refusal_in(ann.post("/cars/7/pickup", at("09:00:00"))) == "409 not_parked"
    expect ann.post("/cars/7/parking", "").status() == 201
  })
}

test "a driver's word isn't taken while their car is being put back" with scenarios {
  with_server(() => {
    (_, ann, _) = ann_and_bob([1, 2, 20])
    book(ann, [7], "07:00:00")
    set_clock("07:06:05")
    for action in ["parking", "pickup/collected"] {
      expect refusal_in(ann.post("/cars/7/{action}", "")) == "409 on_the_lift"
    }

    car = ann.get("/cars/7")
    expect_only_movement(car, "put_back", from: "07:06:00", until: "07:06:14")
    expect car.text_at("missed_pickup") == timestamp("07:00:00")
  })
}

test "a driver who left unreported waits for a neighbour's pickup, and may leave the queue"
    with scenarios {
  with_server(() => {
    (_, ann, bob) = ann_and_bob([1, 2, 20])
    book(ann, [7], "07:00:00")
    set_clock("17:00:00")
    expect bob.post("/cars/8/pickup", at("18:01:00")).status() == 201
    set_clock("18:00:00")
    car = ann.post("/cars/7/parking", "")
    expect_only_movement(car, "park", from: "18:02:00", until: "18:04:30")
    expect bob.get("/cars/8").text_at("pickup.promised") == timestamp("18:01:00")

    set_clock("18:00:30")
    gone = ann.delete("/cars/7/parking")
    expect gone.text_at("place") == "away" and not gone.contains("missed_pickup")
  })
}

test "a missed pickup lets no neighbour say that a car has left" with scenarios {
  with_server(() => {
    (_, ann, bob) = ann_and_bob([1, 2, 20])
    book(ann, [7], "07:00:00")
    set_clock("18:00:00")
    for action in ["parking", "pickup/collected"] {
      expect refusal_in(bob.post("/cars/7/{action}", "")) == "404 no_such_car"
    }

    expect ann.get("/cars/7").int_at("shelf") == 1
    expect refusal_in(bob.post("/cars/8/parking", "")) == "409 not_away"
    expect refusal_in(bob.post("/cars/8/pickup/collected", "")) == "404 no_pickup"
  })
}

test "a car that's booked again after a missed pickup is taken to be there" with scenarios {
  with_server(() => {
    (_, ann, _) = ann_and_bob([1, 2, 20])
    book(ann, [7], "07:00:00")
    set_clock("07:30:00")
    expect ann.post("/cars/7/pickup", at("09:00:00")).status() == 201
    set_clock("07:31:00")
    expect refusal_in(ann.post("/cars/7/parking", "")) == "409 not_away"
    expect refusal_in(ann.post("/cars/7/pickup/collected", "")) == "409 not_at_entrance"
    expect ann.get("/cars/7").text_at("pickup.promised") == timestamp("09:00:00")
  })
}

test "whatever fails, a car that comes home unreported gives up its shelf only for a turn"
    with scenarios {
  with_server(() => {
    (sato, ann, _) = ann_and_bob([1, 2, 20])
    book(ann, [7], "07:00:00")
    set_clock("18:00:00")
    callers = [ann, sato]
    replies = simulate(() => tasks.map_index(2, i => callers[i].post("/cars/7/parking", "")))
    accepted = replies.count(reply => reply.end is :status(201))
    move_clock(1h)
    car = ann.get("/cars/7")
    if car.contains("missed_pickup") {
      expect car.int_at("shelf") == 1 and accepted == 0
    } else {
      expect car.int_at("shelf") == 20 and accepted <= 1
    }
  })
}

test "a neighbour's change is accepted though the clock has moved and dropped promises since the last"
    with scenarios {
  with_server(() => {
    sato = build_tower([1, 2, 3])
    residents = [move_in(sato, "ann", 1), move_in(sato, "bob", 2), move_in(sato, "cy", 3)]
    for car in [1, 2] {
      _ = residents[car - 1].post("/cars/{car}/pickup", at("07:00:00"))
    }

    set_clock(each("07:03:00", "07:06:05"))
    promise = residents[1].get("/cars/2").text_at("pickup.promised")
    expect promise > timestamp("07:03:00")
    expect residents[2].post("/cars/3/pickup", `{}`).status() == 201
    expect residents[1].get("/cars/2").text_at("pickup.promised") == promise
    expect not sato.get("/schedule").contains("plan_discarded_at")
  })
}

test "a clock that jumps ahead is believed for good once a change to the tower is saved"
    with scenarios {
  with_server(() => {
    (sato, ann, bob) = ann_and_bob([1, 2, 20])
    book(ann, [7], "07:00:00")
    is_saved = each(false, true)
    move_clock(day * 7)
    expect log_in("ann").get("/cars/7").contains("missed_pickup")
    if is_saved { expect sato.delete("/shelves/20").status() == 204 }

    move_clock(day * -7)
    kill()
    start([])
    expect ann.get("/cars/7").contains("missed_pickup") == is_saved
    expect sato.get("/schedule").text_at("now").starts_with("2027-01-17") == is_saved
    booked = bob.post("/cars/8/pickup", at("08:00:00"))
    if is_saved {
      expect refusal_in(booked) == "400 in_the_past"
    } else {
      expect booked.status() == 201
    }
  })
}

test "a car stays in the attendant's care after its resident deletes their account" with scenarios {
  with_server(() => {
    sato = build_tower([1])
    ann = move_in(sato, "ann", 1)
    expect sato.get("/cars").text_at("cars.0.resident") == "ann"
    expect ann.delete("/me").status() == 204
    expect sign_up("ann").get("/cars/1").status() == 404
    expect not sato.get("/cars/1").contains("resident")
    expect sato.post("/cars/1/pickup", `{}`).status() == 201
  })
}

test "an old session needs the password to delete the account" with scenarios {
  with_server(() => {
    ann = sign_up("ann")
    wait(day)
    expect ann.delete("/me").status() == 403
    expect ann.call("DELETE", "/me", `{"password":"ann password"}`).status() == 204
  })
}

test "the only attendant can't delete their account, though a resident can" with scenarios {
  with_server(() => {
    (sato, ann, _) = ann_and_bob([1, 2, 20])
    book(ann, [7], "07:00:00")
    expect refusal_in(sato.delete("/me")) == "409 last_attendant"
    expect sato.get("/tower").status() == 200
    expect ann.delete("/me").status() == 204

    kill()
    start([])
    expect log_in("sato").get("/tower").status() == 200
  })
}

fn appoint(name: Str) -> TestClient {
  kill()
  start(["ATTENDANT_NAME={name}", "ATTENDANT_PASSWORD={name} password"])
  log_in(name)
}

test "an attendant may leave once they've handed over to another" with scenarios {
  with_server(() => {
    (sato, ito) = (log_in("sato"), appoint("ito"))
    expect sato.delete("/me").status() == 204
    expect refusal_in(ito.delete("/me")) == "409 last_attendant"
  })
}

test "naming a resident as the attendant hands nothing over" with scenarios {
  with_server(() => {
    (sato, _) = (log_in("sato"), sign_up("ann"))
    expect appoint("ann").get("/tower").status() == 403
    expect refusal_in(sato.delete("/me")) == "409 last_attendant"
  })
}

test "if everyone deletes their account at once, just one attendant is left" with scenarios {
  set_time_limit(120s)
  with_server(() => {
    var people: List<TestClient> = [build_tower([]), sign_up("ann")]
    for name in ["ito", "kato"].first_items(each(0..=2)) { people.push(appoint(name)) }
    replies = simulate(only: [], () => tasks.map_index(people.size, i => people[i].delete("/me")))
    expect people.count(person => person.get("/tower").status() == 200) == 1
    expect replies.count(reply => reply.status() == 204) == people.size - 1
    expect replies.count(reply => reply.status() == 409) == 1
  })
}

// `simulate` runs this many times, with the server's tasks in a different order in each.
test "residents who book the same time at once each get their own, and keep it" with scenarios {
  with_server(() => {
    sato = build_tower([1, 2, 3])
    residents = [move_in(sato, "ann", 1), move_in(sato, "bob", 2), move_in(sato, "cy", 3)]
    replies = simulate(only: [], () => tasks.map_index(3, i => {
      residents[i].post("/cars/{i + 1}/pickup", at("07:00:00"))
    }))

    promises = replies.map(reply => reply.text_at("pickup.promised"))
    expect Set.of(promises).size == 3 and promises.has(timestamp("07:00:00"))
    for i, promise in promises {
      expect residents[i].get("/cars/{i + 1}").text_at("pickup.promised") == promise
    }
  })
}

fn book_with_key(client: TestClient, car: Int) -> Reply {
  client.with_header("idempotency-key", "key-{car}").post("/cars/{car}/pickup", at("07:00:00"))
}

// Each run has a different fault: a crash, a power loss, a full disk or a failed sync.
test "whatever fails, a promise that was sent is kept, and a booking can be retried"
    with scenarios {
  with_server(() => {
    sato = build_tower([1, 2])
    residents = [move_in(sato, "ann", 1), move_in(sato, "bob", 2)]
    replies = simulate(() => tasks.map_index(2, i => book_with_key(residents[i], i + 1)))
    for i, reply in replies {
      retry = book_with_key(residents[i], i + 1)
      expect retry.status() == 201
      promise = residents[i].get("/cars/{i + 1}").text_at("pickup.promised")
      expect retry.text_at("pickup.promised") == promise
      if reply.end is :status(201) { expect reply.text_at("pickup.promised") == promise }
    }
  })
}

// If Bob books his own car for Ann's time, his promise has to tell him that the lift is busy then.
// So that route is left out for her booking, and the scene has him try it on her car.
test "Bob can't tell that Ann has a car, or that she has booked it" with scenarios {
  set_time_limit(5m)
  secret_is_a_booking = each(false, true)
  except: List<Str> = if secret_is_a_booking { ["POST /cars/:car/pickup"] } else { [] }
  two_worlds.run(with_clock_untouched, worlds => {
    sato = build_tower([1, 2, 3])
    (ann, bob) = (sign_up("ann"), move_in(sato, "bob", 1))
    if secret_is_a_booking {
      expect register(sato, 2, shelf: 2, resident: "ann").status() == 201
    }

    _ = worlds.secretly(owner: ann, outsiders: [bob, anonymous()], () => {
      if secret_is_a_booking {
        ann.post("/cars/2/pickup", `{"at":"2027-04-01T07:00:00+09:00"}`)
      } else {
        register(sato, 2, shelf: 2, resident: "ann")
      }
    })

    worlds.also_get(["/cars/2"])
    for action in ["pickup", "pickup/late"] {
      _ = bob.post("/cars/2/{action}", `{"at":"2027-03-02T07:00:00+09:00"}`)
    }

    for action in ["pickup/collected", "parking"] { _ = bob.post("/cars/2/{action}", "") }
    for action in ["pickup", "parking", "routine"] { _ = bob.delete("/cars/2/{action}") }
    _ = bob.put("/cars/2/routine", weekdays)
    _ = bob.put("/cars/2/extra_time", extra(120))
    _ = bob.patch("/cars/2", `{"resident":"bob"}`)
  }, except)
}

// The next two tests find every route by themselves, given one request that works for each.
fn with_tower(scene: fn()) {
  with_clock_untouched(() => {
    _ = build_tower(up_to(8))
    scene()
  })
}

fn set_up_resident(name: Str) -> Customer {
  sato = log_in("sato")
  car = 1 + sato.get("/cars").int_at("cars.size")
  (resident, spare) = (move_in(sato, name, car), log_in(name))
  expect register(sato, car + 1, shelf: none, resident: name).status() == 201

  expect sato.patch("/cars/{car}", `{"height_mm":1450}`).status() == 200
  expect resident.put("/cars/{car}/extra_time", extra(30)).status() == 200

  // The second car has to wait while the first is fetched.
  _ = resident.post("/cars/{car}/pickup", `{}`)
  expect resident.post("/cars/{car + 1}/parking", "").status() == 201
  expect resident.delete("/cars/{car + 1}/parking").status() == 200

  // The lift may be busy with a neighbour's car.
  while resident.get("/cars/{car}").text_at("place") != "entrance" { wait(40s) }
  expect resident.post("/cars/{car}/pickup/collected", "").status() == 200
  expect resident.post("/cars/{car}/parking", "").status() == 201

  // An earlier departure rightly takes the lower shelf, which the other resident can see in their
  // own car's movements. So all of the second resident's times are after the first's.
  hour = 6 + car
  for (action, wanted, status) in [("pickup", hour, 201), ("pickup/late", hour + 1, 200)] {
    body = json.object().put("at", "2027-03-02T{wanted.zero_pad(2)}:00:00+09:00").finish()
    expect resident.post("/cars/{car}/{action}", body).status() == status
  }

  routine = json.object()
    .put("times", daily_at(hour).times)
    .put("skip", ["2027-03-03", "2027-03-04"])
    .finish()
  expect resident.put("/cars/{car}/routine", routine).status() == 200
  wait(2m)
  Customer {
    people: [resident],
    leavers: [(spare, spare.new_request("POST", "/logout", ""))],
    staff: [sato],
    staff_only: [
      "/tower", "/schedule", "/lift", "/shelves/*", "POST /cars", "PATCH /cars/:car",
      "DELETE /cars/:car",
    ],
  }
}

test "each route keeps residents apart" with scenarios {
  set_time_limit(5m)
  access_test.run(with_tower, set_up_resident)
}

test "no sequence of requests breaks a rule" (seed: request_search.Seed) with scenarios {
  set_time_limit(5m)
  request_search.run(with_tower, seed, set_up_resident)
}

// Routines

// These scenes begin on the 8th, so a routine has a weekend to pass over.
const friday = 8

const weekdays = `{"times":{"mon":"07:00","tue":"07:00","wed":"07:00","thu":"07:00","fri":"07:00"}}`

fn weekdays_but(dates: List<Text>) -> Text {
  weekdays.replace(`}}`, `},"skip":` + json.encode(dates) + `}`)
}

test "a routine survives a crash, and goes when it or its car is removed" with scenarios {
  with_server(date: friday, () => {
    (sato, ann, _) = ann_and_bob()
    expect sato.put("/cars/7/routine", weekdays).status() == 200
    kill()
    start([])
    expect ann.get("/cars").json_at("cars.0.routine") == weekdays_but([])

    if each(true, false) {
      expect ann.delete("/cars/7/routine").status() == 200
    } else {
      expect sato.delete("/cars/7").status() == 204
      expect register(sato, 7, shelf: 1, resident: "ann").status() == 201
    }

    expect not ann.get("/cars/7").contains("routine")
    expect refusal_in(ann.delete("/cars/7/routine")) == "404 no_routine"
  })
}

test "a routine that's malformed, or is sent by a neighbour, changes nothing" with scenarios {
  with_server(date: friday, () => {
    (_, ann, bob) = ann_and_bob()
    car = ann.put("/cars/7/routine", weekdays)
    malformed: List<Text> = [
      `{}`,
      `{"times":{}}`,
      `{"times":{"monday":"07:00"}}`,
      `{"times":{"mon":"07:00","monday":"07:00"}}`,
      `{"times":{"mon":"07:00","mon":"08:00"}}`,
      `{"times":{"mon":"07:00","tue":null}}`,
      `{"times":{"mon":"24:00"}}`,
      `{"times":{"mon":"7:00"}}`,
      `{"times":{"mon":"07:00:00"}}`,
      `{"times":{"mon":{"hour":7,"minute":0}}}`,
      `{"times":{"mon":"07:00"},"skip":null}`,
      `{"times":{"mon":"07:00"},"skip":[20829]}`,
      `{"times":{"mon":"07:00"},"skips":[]}`,
    ]

    for body in malformed { expect ann.put("/cars/7/routine", body).status() == 400 }
    for date in ["2027-02-30", "2028-01-10", "2027-1-11", "20270111", "2027-01-11T00:00:00Z"] {
      expect ann.put("/cars/7/routine", weekdays_but([date])).status() == 400
    }

    expect refusal_in(bob.put("/cars/7/routine", weekdays)) == "404 no_such_car"
    expect refusal_in(bob.delete("/cars/7/routine")) == "404 no_such_car"
    expect ann.get("/cars/7").body == car.body
    expect ann.put("/cars/7/routine", weekdays_but(["2028-01-09", "0001-01-01"])).json_at("routine")
      == weekdays_but(["2028-01-09"])
  })
}

fn expect_routine_pickup(car: Reply, date: Int, promised: Str = "07:00:00", status: Int = 200) {
  expect car.status() == status and car.json_at("pickup.from_routine") == "true"
  expect car.text_at("pickup.promised") == timestamp(promised, date)
}

fn expect_no_pickup(car: Reply) { expect car.status() == 200 and not car.contains("promised") }

test "a routine books when it's set, and again when the car comes home" with scenarios {
  with_server(date: friday, () => {
    (sato, ann, _) = ann_and_bob()
    car = ann.put("/cars/7/routine", weekdays)
    expect car.json_at("routine") == weekdays_but([])
    expect_routine_pickup(car, 11)
    expect sato.get("/schedule").json_at("pickups.0") == car.json_at("pickup")

    set_clock("07:00:30")
    gone = ann.post("/cars/7/pickup/collected", "")
    expect gone.text_at("place") == "away"
    expect_no_pickup(gone)
    expect_no_pickup(ann.put("/cars/7/routine", weekdays))

    kill()
    start([])
    set_clock("18:00:00")
    home = ann.post("/cars/7/parking", "")
    expect home.text_at("place") == "waiting"
    expect_routine_pickup(home, 12, status: 201)

    out_again = ann.delete("/cars/7/parking")
    expect_no_pickup(out_again)
    expect out_again.json_at("routine.skip") == "[]"
  })
}

test "a routine has no priority, and keeps its promise through a change that spares it"
    with scenarios {
  with_server(date: friday, () => {
    (_, ann, bob) = ann_and_bob()
    promise = bob.post("/cars/8/pickup", at("07:00:00")).json_at("pickup")
    expect_routine_pickup(ann.put("/cars/7/routine", weekdays), 11, "07:01:16")
    expect bob.get("/cars/8").json_at("pickup") == promise and not promise.contains("from_routine")

    expect bob.delete("/cars/8/pickup").status() == 200
    late_fridays = weekdays.replace(`"fri":"07:00"`, `"fri":"07:30"`)
    expect_routine_pickup(ann.put("/cars/7/routine", late_fridays), 11, "07:01:16")

    days_off = weekdays_but(["2027-02-11", "2027-01-11", "2027-01-01", "2027-01-11"])
    car = ann.put("/cars/7/routine", days_off)
    expect car.json_at("routine.skip") == `["2027-01-11","2027-02-11"]`
    expect_routine_pickup(car, 12)
    expect_routine_pickup(ann.put("/cars/7/routine", weekdays), 11)
  })
}

test "a missed pickup pauses the routine until the car comes home" with scenarios {
  with_server(date: friday, () => {
    (sato, ann, _) = ann_and_bob()
    _ = ann.put("/cars/7/routine", weekdays)
    set_clock("12:00:00")
    var replies: List<Reply> = [ann.get("/cars/7")]
    if each(false, true) { replies.push(ann.delete("/cars/7/routine")) }
    replies.push(ann.put("/cars/7/routine", weekdays))
    for date in [12, 13] {
      set_clock("07:00:00", date)
      expect sato.get("/schedule").int_at("movements.size") == 0
      replies.push(ann.get("/cars/7"))
    }

    for car in replies {
      expect_no_pickup(car)
      expect car.text_at("missed_pickup") == timestamp("07:00:00")
    }

    set_clock("18:00:00", date: 13)
    home = ann.post("/cars/7/parking", "")
    expect not home.contains("missed_pickup")
    expect_routine_pickup(home, 14, status: 201)
  })
}

test "canceling a routine pickup skips its date, and books the next" with scenarios {
  with_server(date: friday, () => {
    (_, ann, _) = ann_and_bob()
    _ = ann.put("/cars/7/routine", weekdays_but(["2027-01-13"]))
    expect_routine_pickup(ann.delete("/cars/7/pickup"), 12)
    car = ann.delete("/cars/7/pickup")
    expect_routine_pickup(car, 14)
    expect car.json_at("routine.skip") == `["2027-01-11","2027-01-12","2027-01-13"]`
  })
}

test "whatever fails, a cancellation that's retried with its key skips just one day"
    with scenarios {
  with_server(date: friday, () => {
    (_, ann, _) = ann_and_bob()
    _ = ann.put("/cars/7/routine", weekdays)
    keyed = ann.with_header("idempotency-key", "monday-off")
    _ = simulate(() => keyed.delete("/cars/7/pickup"))
    expect_routine_pickup(keyed.delete("/cars/7/pickup"), 12)
    expect ann.get("/cars/7").json_at("routine.skip") == `["2027-01-11"]`
  })
}

fn expect_ordinary_pickup(car: Reply, date: Int, promised: Str, status: Int = 200) {
  expect car.status() == status and not car.contains("from_routine")
  expect car.text_at("pickup.promised") == timestamp(promised, date)
}

test "reporting late for a routine pickup skips its date, and makes it an ordinary one"
    with scenarios {
  with_server(date: friday, () => {
    (_, ann, _) = ann_and_bob()
    _ = ann.put("/cars/7/routine", weekdays)
    late = ann.post("/cars/7/pickup/late", at("08:00:00"))
    expect_ordinary_pickup(late, 11, "08:00:00")
    expect late.json_at("routine.skip") == `["2027-01-11"]`

    car = ann.delete("/cars/7/routine")
    expect_ordinary_pickup(car, 11, "08:00:00")
    expect not car.contains("routine")
    expect refusal_in(ann.delete("/cars/7/routine")) == "404 no_routine"
  })
}

test "an errand ahead of a routine pickup replaces it until the car is home" with scenarios {
  with_server(date: friday, () => {
    (_, ann, _) = ann_and_bob()
    _ = ann.put("/cars/7/routine", weekdays)
    canceled = ann.delete("/cars/7/pickup")
    expect canceled.json_at("routine.skip") == `["2027-01-11"]`
    expect_routine_pickup(canceled, 12)

    expect_ordinary_pickup(ann.post("/cars/7/pickup", at("10:00:00", date: 9)), 9, "10:00:00", 201)
    set_clock("10:00:00", date: 9)
    expect_no_pickup(ann.post("/cars/7/pickup/collected", ""))
    set_clock("15:00:00", date: 9)
    expect_routine_pickup(ann.post("/cars/7/parking", ""), 12, status: 201)

    set_clock("23:59:59")
    expect ann.get("/cars/7").json_at("routine.skip") == `["2027-01-11"]`
    set_clock("00:00:00", date: 12)
    expect ann.get("/cars/7").json_at("routine.skip") == "[]"
  })
}

test "a booking by hand replaces that day's routine pickup, until it's canceled" with scenarios {
  with_server(date: friday, () => {
    (_, ann, _) = ann_and_bob()
    _ = ann.put("/cars/7/routine", weekdays)
    expect refusal_in(ann.post("/cars/7/pickup", at("09:00:00", date: 12))) == "409 already_booked"
    expect refusal_in(ann.post("/cars/7/pickup", at("09:00:00", date: 7))) == "400 in_the_past"
    expect_routine_pickup(ann.get("/cars/7"), 11)

    expect_ordinary_pickup(ann.post("/cars/7/pickup", at("09:00:00")), 11, "09:00:00", 201)
    expect refusal_in(ann.post("/cars/7/pickup", at("08:00:00"))) == "409 already_booked"
    expect_ordinary_pickup(ann.put("/cars/7/routine", weekdays), 11, "09:00:00")
    canceled = ann.delete("/cars/7/pickup")
    expect_routine_pickup(canceled, 11)
    expect canceled.json_at("routine.skip") == "[]"
  })
}

test "booking the routine's own time by hand is a new booking, and may be promised sooner"
    with scenarios {
  with_server(date: friday, () => {
    (_, ann, bob) = ann_and_bob()
    _ = bob.put("/cars/8/routine", weekdays)
    expect_routine_pickup(ann.put("/cars/7/routine", weekdays), 11, "07:01:16")
    _ = bob.delete("/cars/8/routine")
    expect_ordinary_pickup(ann.post("/cars/7/pickup", at("07:00:00")), 11, "07:00:00", 201)
  })
}

test "a routine needs 30 minutes' notice, and its pickup stands once the fetch has begun"
    with scenarios {
  with_server(date: friday, () => {
    (_, ann, bob) = ann_and_bob()
    set_clock("06:30:00")
    car = ann.put("/cars/7/routine", weekdays)
    expect_routine_pickup(car, 11)
    expect car.text_at("movements.0.start") == timestamp("06:59:46")
    set_clock("06:30:01")
    expect_routine_pickup(bob.put("/cars/8/routine", weekdays), 12)
    expect_no_pickup(bob.delete("/cars/8/routine"))

    set_clock("06:59:50")
    expect refusal_in(ann.post("/cars/7/pickup", at("09:00:00"))) == "409 already_booked"
    expect_routine_pickup(ann.delete("/cars/7/routine"), 11)
  })
}

test "whichever request arrives first, a booking by hand wins, and a neighbour keeps their promise"
    with scenarios {
  with_server(date: friday, () => {
    (sato, ann, bob) = ann_and_bob()
    replies = simulate(only: [], () => tasks.map_index(3, i => match i {
      0 => ann.post("/cars/7/pickup", at("07:00:00"))
      1 => bob.put("/cars/8/routine", weekdays)
      else => sato.put("/cars/7/routine", weekdays)
    }))

    expect replies.map(reply => reply.status()) == [201, 200, 200]
    expect ann.get("/cars/7").json_at("pickup") == replies[0].json_at("pickup")
    expect bob.get("/cars/8").json_at("pickup") == replies[1].json_at("pickup")
  })
}

// Extra time

fn extra(seconds: Int) -> Text { json.object().put("seconds", seconds).finish() }

// A car's handover is the last of its movements.
fn expect_handover(car: Reply, date: Int, from: Str, until: Str) {
  last = "movements.{car.int_at("movements.size") - 1}"
  expect car.text_at("pickup.promised") == timestamp(from, date)
  expect car.text_at("{last}.action") == "hand_over"
  expect car.text_at("{last}.start") == timestamp(from, date)
  expect car.text_at("{last}.end") == timestamp(until, date)
}

test "extra time is shown with its car unless it's 0, and survives a crash" with scenarios {
  with_server(() => {
    (sato, ann, _) = ann_and_bob()
    plain = ann.get("/cars/7").body
    expect ann.put("/cars/7/extra_time", extra(1)).int_at("extra_seconds") == 1
    kill()
    start([])
    expect sato.get("/cars").int_at("cars.0.extra_seconds") == 1
    expect ann.put("/cars/7/extra_time", extra(0)).body == plain
  })
}

test "extra time that's malformed, or is sent by a neighbour, changes nothing" with scenarios {
  with_server(() => {
    (sato, ann, bob) = ann_and_bob()
    expect sato.put("/cars/7/extra_time", extra(600)).status() == 200
    malformed: List<Text> = [
      `{}`,
      extra(-1),
      extra(601),
      `{"seconds":1.5}`,
      `{"seconds":null}`,
      `{"seconds":"120"}`,
    ]
    for body in malformed { expect ann.put("/cars/7/extra_time", body).status() == 400 }
    expect refusal_in(bob.put("/cars/7/extra_time", extra(120))) == "404 no_such_car"
    expect ann.get("/cars/7").int_at("extra_seconds") == 600
  })
}

test "extra time can't be set while the car is on the lift, and goes when the car is removed"
    with scenarios {
  with_server(() => {
    (sato, ann, _) = ann_and_bob()
    _ = ann.post("/cars/7/pickup", at("07:00:00"))
    for clock in ["06:59:50", "07:00:10"] {
      set_clock(clock)
      expect refusal_in(ann.put("/cars/7/extra_time", extra(120))) == "409 on_the_lift"
      expect_handover(ann.get("/cars/7"), 11, from: "07:00:00", until: "07:01:00")
    }

    expect ann.post("/cars/7/pickup/collected", "").status() == 200
    expect ann.put("/cars/7/extra_time", extra(120)).status() == 200
    expect sato.delete("/cars/7").status() == 204
    again = register(sato, 7, shelf: 1, resident: "ann")
    expect again.status() == 201 and not again.contains("extra_seconds")
  })
}

test "a handover lasts for its car's extra time, and the next booking waits for that"
    with scenarios {
  with_server(() => {
    (_, ann, bob) = ann_and_bob()
    car = ann.put("/cars/7/extra_time", extra(120))
    expect car.status() == 200 and car.int_at("extra_seconds") == 120
    at_seven = at("07:00:00")
    expect_handover(ann.post("/cars/7/pickup", at_seven), 11, from: "07:00:00", until: "07:03:00")
    second = bob.post("/cars/8/pickup", at_seven)
    expect_handover(second, 11, from: "07:03:22", until: "07:04:22")
    expect not second.contains("extra_seconds")

    plain = ann.put("/cars/7/extra_time", extra(0))
    expect plain.status() == 200 and not plain.contains("extra_seconds")
    expect_handover(plain, 11, from: "07:00:00", until: "07:01:00")
    expect_handover(bob.get("/cars/8"), 11, from: "07:03:22", until: "07:04:22")
  })
}

test "extra time applies to a routine's pickups, and not to driving in" with scenarios {
  with_server(() => {
    (_, ann, _) = ann_and_bob()
    _ = ann.put("/cars/7/routine", weekdays)
    car = ann.put("/cars/7/extra_time", extra(120))
    expect_routine_pickup(car, 11)
    expect_handover(car, 11, from: "07:00:00", until: "07:03:00")
    set_clock("07:02:30")
    expect ann.post("/cars/7/pickup/collected", "").status() == 200

    kill()
    start([])
    set_clock("18:00:00")
    home = ann.post("/cars/7/parking", "")
    expect home.text_at("movements.0.action") == "park"
    expect home.text_at("movements.0.start") == timestamp("18:00:00")
    expect home.text_at("movements.0.end") == timestamp("18:01:14")
    expect_handover(home, 12, from: "07:00:00", until: "07:03:00")
  })
}

test "a late driver keeps their extra time, and frees the lift as soon as they leave"
    with scenarios {
  with_server(() => {
    (_, ann, bob) = ann_and_bob()
    _ = ann.put("/cars/7/extra_time", extra(120))
    _ = ann.post("/cars/7/pickup", at("07:00:00"))
    late = ann.post("/cars/7/pickup/late", at("08:00:00"))
    expect_handover(late, 11, from: "08:00:00", until: "08:03:00")
    set_clock("08:00:30")
    expect ann.post("/cars/7/pickup/collected", "").status() == 200
    expect_ordinary_pickup(bob.post("/cars/8/pickup", `{}`), 11, "08:00:52", 201)
  })
}

test "the lift waits out the extra time too, and setting it leaves a missed pickup" with scenarios {
  with_server(() => {
    (_, ann, _) = ann_and_bob()
    _ = ann.put("/cars/7/extra_time", extra(120))
    _ = ann.post("/cars/7/pickup", at("07:00:00"))
    set_clock("07:07:59")
    overdue = ann.get("/cars/7")
    expect overdue.text_at("place") == "entrance"
    expect_ordinary_pickup(overdue, 11, "07:00:00")
    set_clock("07:08:00")
    expect ann.get("/cars/7").text_at("missed_pickup") == timestamp("07:00:00")

    set_clock("12:00:00")
    car = ann.put("/cars/7/extra_time", extra(60))
    expect car.status() == 200 and car.int_at("extra_seconds") == 60
    expect car.text_at("missed_pickup") == timestamp("07:00:00")
  })
}

test "of extra time and a neighbour's booking that compete, the first to arrive stands"
    with scenarios {
  with_server(() => {
    (_, ann, bob) = ann_and_bob()
    before = ann.post("/cars/7/pickup", at("07:00:00"))
    replies = simulate(only: [], () => tasks.map_index(2, i => match i {
      0 => ann.put("/cars/7/extra_time", extra(120))
      else => bob.post("/cars/8/pickup", at("07:00:00"))
    }))

    expect bob.get("/cars/8").body == replies[1].body
    if replies[0].status() == 200 {
      expect_ordinary_pickup(replies[1], 11, "07:03:22", 201)
      expect_handover(ann.get("/cars/7"), 11, from: "07:00:00", until: "07:03:00")
    } else {
      expect_ordinary_pickup(replies[1], 11, "07:01:22", 201)
      expect refusal_in(replies[0]) == "409 promise_at_risk"
      expect ann.get("/cars/7").body == before.body
    }
  })
}

// Corrections, and late drivers

// Each car's promised time on Monday.
fn promised_times(sato: TestClient, cars: [Int]) -> List<Text> {
  cars.map(car => {
    promised = sato.get("/cars/{car}").text_at("pickup.promised")
    promised.trim_prefix("2027-01-11T").trim_suffix("+09:00")
  })
}

// The car and the new shelf of each listed movement that has this action.
fn listed(sato: TestClient, action: Str) -> List<(Int, Int)> {
  schedule = sato.get("/schedule")
  expect not schedule.contains("plan_discarded_at")
  steps = List.filled_by(schedule.int_at("movements.size"), i => "movements.{i}")
  steps
    .filter(step => schedule.text_at("{step}.action") == action)
    .map(step => (schedule.int_at("{step}.car"), schedule.int_at("{step}.to_shelf")))
}

test "a vacant shelf can't be corrected if a promise would then need a car to be raised"
    with scenarios {
  with_server(() => {
    sato = build_tower([1, 2, 20], short: [1], cars: [(7, 2)])
    expect register(sato, 8, shelf: 20, height: 1_900).status() == 201
    book(sato, [7, 8], "07:00:00")
    expect promised_times(sato, [8]) == ["07:01:22"]

    // It would be above Ann's shelf, or level with it.
    shelf = json.encode(sample_shelf(each(30, 2)))
    before = sato.get("/tower").body
    expect refusal_in(sato.put("/shelves/1", shelf)) == "409 promise_at_risk"
    expect sato.get("/tower").body == before and listed(sato, "lower") == [(7, 1), (8, 2)]

    expect sato.delete("/cars/8/pickup").status() == 200
    expect sato.put("/shelves/1", shelf).status() == 200
    expect listed(sato, "lower").is_empty() and promised_times(sato, [7]) == ["07:00:00"]
  })
}

// Ann's car 7 is on shelf 2, Bob's 8 on 3 and Cy's 9 on 10. Ann books 07:00, and the others book
// `later`, which takes lowering Cy's car to shelf 1. It's then 06:59. Returns Sato.
fn book_behind_ann(later: Str, high_shelves: [Int], away: [Int]) -> TestClient {
  sato = build_tower([1, 2, 3, 10] + high_shelves, cars: [(7, 2), (8, 3), (9, 10)])
  for car in away { expect register(sato, car, shelf: none).status() == 201 }
  set_clock("06:59:00")
  book(sato, [7], "07:00:00")
  book(sato, [8, 9], later)
  sato
}

// Ann has until 07:09 to drive out, and Dee's car 4 may have come home at 07:00.
fn ann_takes_her_time(is_dee_home: Bool = true) -> TestClient {
  sato = book_behind_ann("07:14:00", high_shelves: [20], away: [4])
  expect promised_times(sato, [9]) == ["07:15:16"]
  expect sato.put("/cars/7/extra_time", extra(480)).status() == 200
  set_clock("07:00:00")
  if is_dee_home { expect sato.post("/cars/4/parking", "").status() == 201 }
  sato
}

test "after a late driver, a neighbour's parking waits for the promised pickups" with scenarios {
  with_server(() => {
    sato = ann_takes_her_time()
    set_clock("07:11:00")
    reply = match each("collect", "cancel", "late") {
      "collect" => sato.post("/cars/7/pickup/collected", "")
      "cancel" => sato.delete("/cars/7/pickup")
      else => sato.post("/cars/7/pickup/late", at("08:00:00"))
    }

    expect reply.status() == 200
    expect promised_times(sato, [8, 9]) == ["07:14:00", "07:15:16"]
    expect listed(sato, "park") == [(4, 20)]
  })
}

test "a driver who never comes costs the same, whether or not a neighbour is waiting to park"
    with scenarios {
  with_server(() => {
    sato = ann_takes_her_time(is_dee_home: each(true, false))
    set_clock("07:14:01")
    expect promised_times(sato, [8, 9]) == ["07:14:42", "07:16:52"]
  })
}

test "after a late driver, a whole queue of cars waits for the promised pickups" with scenarios {
  with_server(() => {
    sato = book_behind_ann("07:15:00", high_shelves: [17, 18, 19, 20], away: [4, 1, 2, 3])
    expect promised_times(sato, [9]) == ["07:16:16"]
    set_clock("07:00:00")
    for car in [4, 1, 2, 3] { expect sato.post("/cars/{car}/parking", "").status() == 201 }
    set_clock("07:04:00")
    expect sato.post("/cars/7/pickup/collected", "").status() == 200
    expect promised_times(sato, [9]) == ["07:16:16"]
    expect listed(sato, "park") == [(4, 20), (1, 19), (2, 18), (3, 17)]
  })
}

test "after late drivers, no promise slips for a lowering that nobody needs" with scenarios {
  with_server(() => {
    sato = build_tower([1, 2, 3, 4, 5, 6, 7, 10, 15, 20, 30])
    for car in [5, 6, 7, 10, 15, 20, 30] { expect register(sato, car, shelf: car).status() == 201 }
    set_clock("06:59:00")
    book(sato, [5, 6, 7], "07:00:00")
    book(sato, [10, 30], "07:21:00")
    book(sato, [15], "07:25:00")
    book(sato, [20], "07:30:00")
    for (car, clock) in [(5, "07:04:18"), (6, "07:10:46"), (7, "07:16:08")] {
      set_clock(clock)
      expect sato.post("/cars/{car}/pickup/collected", "").status() == 200
    }

    expect promised_times(sato, [10, 30, 15, 20])
      == ["07:21:00", "07:22:16", "07:25:00", "07:30:00"]
  })
}

test "correcting a car's resident leaves it on its shelf, with all that it had" with scenarios {
  with_server(() => {
    (sato, ann, ann2) = (build_tower([1, 3]), sign_up("ann"), sign_up("ann2"))
    expect register(sato, 7, shelf: 1, resident: "ann").status() == 201
    expect register(sato, 8, shelf: 3).status() == 201
    mondays = `{"times":{"mon":"09:00"},"skip":[]}`
    expect ann.put("/cars/7/extra_time", extra(120)).status() == 200
    expect ann.put("/cars/7/routine", mondays).status() == 200
    book(sato, [8], "07:00:00")

    set_clock("06:00:00")
    car = sato.patch("/cars/7", `{"resident":"ann2"}`)
    expect_routine_pickup(car, 11, "09:00:00")
    expect car.text_at("resident") == "ann2" and car.int_at("shelf") == 1
    expect car.json_at("routine") == mondays and car.int_at("extra_seconds") == 120
    expect listed(sato, "lower").is_empty() and promised_times(sato, [8]) == ["07:00:00"]

    kill()
    start([])
    expect ann2.get("/cars/7").body == car.body
    expect refusal_in(ann.get("/cars/7")) == "404 no_such_car"

    away = sato.patch("/cars/7", `{"shelf":null}`)
    expect_no_pickup(away)
    expect away.text_at("place") == "away" and away.text_at("resident") == "ann2"
    expect away.json_at("routine") == mondays and away.int_at("extra_seconds") == 120
    set_clock("08:00:00")
    expect_routine_pickup(ann2.post("/cars/7/parking", ""), 11, "09:00:00", status: 201)
  })
}

test "a misplaced car is recorded on its real shelf, though a promise needed that" with scenarios {
  with_server(() => {
    sato = build_tower([1, 2, 20], cars: [(7, none), (8, 2), (9, 20)])
    book(sato, [8, 9], "07:00:00")
    expect promised_times(sato, [9]) == ["07:01:16"] and listed(sato, "lower") == [(9, 1)]

    // Registering a car never moves a promise, so it has to be registered as away first.
    expect sato.delete("/cars/7").status() == 204
    expect refusal_in(register(sato, 7, shelf: 1)) == "409 promise_at_risk"
    expect register(sato, 7, shelf: none).status() == 201

    car = sato.patch("/cars/7", `{"shelf":1}`)
    expect car.status() == 200 and car.int_at("shelf") == 1
    expect listed(sato, "lower").is_empty()
    expect promised_times(sato, [8, 9]) == ["07:00:00", "07:03:10"]
  })
}

test "a car's real height is recorded, though it no longer fits the shelf that it was to have"
    with scenarios {
  with_server(() => {
    sato = build_tower([1, 2, 20], short: [1], cars: [(7, 2), (8, 20)])
    book(sato, [7, 8], "07:00:00")
    expect promised_times(sato, [8]) == ["07:01:16"] and listed(sato, "lower") == [(8, 1)]

    car = sato.patch("/cars/8", `{"height_mm":1900}`)
    expect car.status() == 200 and car.int_at("height_mm") == 1_900
    expect listed(sato, "lower") == [(7, 1), (8, 2)]
    expect promised_times(sato, [7, 8]) == ["07:00:00", "07:01:22"]
  })
}

test "a correction is refused as registering or removing is, and then changes nothing"
    with scenarios {
  with_server(() => {
    (sato, ann, _) = (build_tower([1, 2, 3], short: [1]), sign_up("ann"), sign_up("bob"))
    expect register(sato, 7, shelf: 1, resident: "ann").status() == 201
    expect register(sato, 8, shelf: none, height: 1_900, resident: "bob").status() == 201
    expect register(sato, 9, shelf: 3).status() == 201
    before = ann.get("/cars/7").body
    refusals = [
      (`{"resident":"bob","shelf":3}`, "409 shelf_taken"),
      (`{"shelf":99}`, "404 no_such_shelf"),
      (`{"height_mm":1900}`, "409 too_tall"),
      (`{"shelf":2}`, "409 no_room"),
    ]

    for (body, refusal) in refusals { expect refusal_in(sato.patch("/cars/7", body)) == refusal }
    malformed = [
      `{"resident":"nobody"}`,
      `{"resident":null}`,
      `{"height_mm":null}`,
      `{"height_mm":0}`,
      `{"shelf":0}`,
      `{"number":6}`,
    ]

    for body in malformed { expect sato.patch("/cars/7", body).status() == 400 }
    expect ann.patch("/cars/7", `{"shelf":1}`).status() == 403
    expect refusal_in(sato.patch("/cars/99", `{"shelf":1}`)) == "404 no_such_car"
    expect ann.get("/cars/7").body == before
    for body in [`{"shelf":1}`, `{}`] { expect sato.patch("/cars/7", body).body == before }

    book(ann, [7], "07:00:00")
    for clock in ["06:59:50", "07:00:10"] {
      set_clock(clock)
      for body in [`{"resident":"bob"}`, `{"height_mm":1400}`, `{"shelf":1}`, `{"shelf":null}`] {
        expect refusal_in(sato.patch("/cars/7", body)) == "409 on_the_lift"
      }
    }

    expect ann.get("/cars/7").int_at("height_mm") == 1_500
  })
}

test "a waiting car that's recorded on a shelf leaves the queue" with scenarios {
  with_server(() => {
    sato = ann_takes_her_time()
    set_clock("07:01:00")
    car = sato.patch("/cars/4", `{"shelf":20}`)
    expect car.status() == 200 and car.int_at("shelf") == 20
    expect listed(sato, "park").is_empty()
    expect promised_times(sato, [7, 8, 9]) == ["07:00:00", "07:14:00", "07:15:16"]
  })
}

test "whichever request arrives first, no car is sent to the shelf of one that's being corrected"
    with scenarios {
  with_server(() => {
    sato = build_tower([1, 2, 3, 20], cars: [(7, 20), (8, 3), (4, none)])
    _ = sign_up("ann2")
    replies = simulate(only: [], () => tasks.map_index(3, i => match i {
      0 => sato.patch("/cars/7", `{"resident":"ann2","height_mm":1900}`)
      1 => sato.post("/cars/4/parking", "")
      else => sato.post("/cars/8/pickup", at("07:00:00"))
    }))

    expect replies.map(reply => reply.status()) == [200, 201, 201]
    expect listed(sato, "park") == [(4, 2)] and sato.get("/cars/7").int_at("shelf") == 20
  })
}
