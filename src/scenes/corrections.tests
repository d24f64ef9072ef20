// The attendant corrects a car's resident, height or shelf.
import json
import tasks
import server/scenarios { kill, start }
import ./helpers {
  ann_and_bob, ann_takes_her_time, at, book, build_tower, expect_no_pickup, expect_routine_pickup,
  extra, listed, move_in, promised_times, refusal_in, register, set_clock, sign_up, with_server,
}

with scenarios

test "correcting a car's resident leaves it on its shelf, with all that it had" {
  with_server(() => {
    (sato, ann, ann2) = (build_tower([1, 3]), sign_up("ann"), sign_up("ann2"))
    expect register(sato, 7, shelf: 1, resident: "ann").status() == 201
    expect register(sato, 8, shelf: 3).status() == 201
    mondays = `{"times":{"mon":"09:00"},"skip":[]}`
    expect ann.put("/cars/7/extra_time", extra(120)).status() == 200
    expect ann.put("/cars/7/routine", mondays).status() == 200
    book(sato, [8], "07:00:00")

    set_clock("06:00:00")
    car = sato.patch("/cars/7", `{"resident":"ann2"}`)
    expect_routine_pickup(car, 11, "09:00:00")
    expect car.text_at("resident") == "ann2" and car.int_at("shelf") == 1
    expect car.json_at("routine") == mondays and car.int_at("extra_seconds") == 120
    expect listed(sato, "lower").is_empty() and promised_times(sato, [8]) == ["07:00:00"]

    kill()
    start([])
    expect ann2.get("/cars/7").body == car.body
    expect refusal_in(ann.get("/cars/7")) == "404 no_such_car"

    away = sato.patch("/cars/7", `{"shelf":null}`)
    expect_no_pickup(away)
    expect away.text_at("place") == "away" and away.text_at("resident") == "ann2"
    expect away.json_at("routine") == mondays and away.int_at("extra_seconds") == 120
    set_clock("08:00:00")
    expect_routine_pickup(ann2.post("/cars/7/parking", ""), 11, "09:00:00", status: 201)
  })
}

test "a misplaced car is recorded on its real shelf, though a promise needed that" {
  with_server(() => {
    sato = build_tower([1, 2, 20], cars: [(7, none), (8, 2), (9, 20)])
    book(sato, [8, 9], "07:00:00")
    expect promised_times(sato, [9]) == ["07:01:16"] and listed(sato, "lower") == [(9, 1)]

    // Registering a car never moves a promise, so it has to be registered as away first.
    expect sato.delete("/cars/7").status() == 204
    expect refusal_in(register(sato, 7, shelf: 1)) == "409 promise_at_risk"
    expect register(sato, 7, shelf: none).status() == 201

    car = sato.patch("/cars/7", `{"shelf":1}`)
    expect car.status() == 200 and car.int_at("shelf") == 1
    expect listed(sato, "lower").is_empty()
    expect promised_times(sato, [8, 9]) == ["07:00:00", "07:03:10"]
  })
}

test "a car's real height is recorded, though it no longer fits the shelf that it was to have" {
  with_server(() => {
    sato = build_tower([1, 2, 20], short: [1], cars: [(7, 2), (8, 20)])
    book(sato, [7, 8], "07:00:00")
    expect promised_times(sato, [8]) == ["07:01:16"] and listed(sato, "lower") == [(8, 1)]

    car = sato.patch("/cars/8", `{"height_mm":1900}`)
    expect car.status() == 200 and car.int_at("height_mm") == 1_900
    expect listed(sato, "lower") == [(7, 1), (8, 2)]
    expect promised_times(sato, [7, 8]) == ["07:00:00", "07:01:22"]
  })
}

test "a correction delays the promises as little as it can in all, and undoing it moves none back" {
  with_server(() => {
    sato = build_tower([1, 2, 3, 4, 20], short: [3, 4], cars: [(7, 3), (8, 4), (4, none)])
    expect register(sato, 9, shelf: 20, height: 1_900).status() == 201
    book(sato, [7, 8, 9], "07:00:00")
    expect promised_times(sato, [7, 8, 9]) == ["07:00:00", "07:01:16", "07:02:38"]

    // This costs 36 s. Giving shelf 2 to car 8 would have it ready sooner, but would cost 120 s.
    expect sato.patch("/cars/4", `{"shelf":1}`).status() == 200
    expect listed(sato, "lower") == [(9, 2)]
    delayed = promised_times(sato, [7, 8, 9])
    expect delayed == ["07:00:00", "07:01:34", "07:02:56"]

    expect sato.patch("/cars/4", `{"shelf":null}`).status() == 200
    expect promised_times(sato, [7, 8, 9]) == delayed
  })
}

test "two cars that have swapped shelves are corrected by way of a vacant one" {
  with_server(() => {
    (sato, ann, bob) = ann_and_bob([1, 2, 3])
    book(ann, [7], "07:00:00")
    book(bob, [8], "08:00:00")
    expect refusal_in(sato.patch("/cars/7", `{"shelf":2}`)) == "409 shelf_taken"
    for (car, shelf) in [(7, 3), (8, 1), (7, 2)] {
      expect sato.patch("/cars/{car}", json.object().put("shelf", shelf).finish()).status() == 200
    }

    tower = sato.get("/tower")
    expect tower.int_at("shelves.0.car") == 8 and tower.int_at("shelves.1.car") == 7
    expect not tower.json_at("shelves.2").contains("car")
    expect promised_times(sato, [7, 8]) == ["07:00:00", "08:00:00"]
  })
}

test "a car whose resident has deleted their account can be corrected, and given to another" {
  with_server(() => {
    sato = build_tower([1])
    (ann, bob) = (move_in(sato, "ann", 7, shelf: 1), sign_up("bob"))
    book(ann, [7], "07:00:00")
    expect ann.delete("/me").status() == 204
    car = sato.patch("/cars/7", `{"height_mm":1600}`)
    expect car.status() == 200 and car.int_at("height_mm") == 1_600 and not car.contains("resident")

    expect sato.patch("/cars/7", `{"resident":"bob"}`).status() == 200
    expect promised_times(bob, [7]) == ["07:00:00"]
    expect bob.delete("/cars/7/pickup").status() == 200
  })
}

test "a correction is refused as registering or removing is, and then changes nothing" {
  with_server(() => {
    (sato, ann, _) = (build_tower([1, 2, 3], short: [1]), sign_up("ann"), sign_up("bob"))
    expect register(sato, 7, shelf: 1, resident: "ann").status() == 201
    expect register(sato, 8, shelf: none, height: 1_900, resident: "bob").status() == 201
    expect register(sato, 9, shelf: 3).status() == 201
    before = ann.get("/cars/7").body
    refusals = [
      (`{"resident":"bob","shelf":3}`, "409 shelf_taken"),
      (`{"shelf":99}`, "404 no_such_shelf"),
      (`{"height_mm":1900}`, "409 too_tall"),
      (`{"shelf":2}`, "409 no_room"),
    ]

    for (body, refusal) in refusals { expect refusal_in(sato.patch("/cars/7", body)) == refusal }
    malformed = [
      `{"resident":"nobody"}`,
      `{"resident":null}`,
      `{"height_mm":null}`,
      `{"height_mm":0}`,
      `{"shelf":0}`,
      `{"number":6}`,
    ]

    for body in malformed { expect sato.patch("/cars/7", body).status() == 400 }
    expect ann.patch("/cars/7", `{"shelf":1}`).status() == 403
    expect refusal_in(sato.patch("/cars/99", `{"shelf":1}`)) == "404 no_such_car"
    expect ann.get("/cars/7").body == before
    for body in [`{"shelf":1}`, `{}`] { expect sato.patch("/cars/7", body).body == before }

    book(ann, [7], "07:00:00")
    for clock in ["06:59:50", "07:00:10"] {
      set_clock(clock)
      for body in [`{"resident":"bob"}`, `{"height_mm":1400}`, `{"shelf":1}`, `{"shelf":null}`] {
        expect refusal_in(sato.patch("/cars/7", body)) == "409 on_the_lift"
      }
    }

    expect ann.get("/cars/7").int_at("height_mm") == 1_500
  })
}

test "a waiting car that's recorded on a shelf leaves the queue" {
  with_server(() => {
    sato = ann_takes_her_time()
    set_clock("07:01:00")
    car = sato.patch("/cars/4", `{"shelf":20}`)
    expect car.status() == 200 and car.int_at("shelf") == 20
    expect listed(sato, "park").is_empty()
    expect promised_times(sato, [7, 8, 9]) == ["07:00:00", "07:14:00", "07:15:16"]
  })
}

test "whichever request arrives first, no car is sent to the shelf of one that's being corrected" {
  with_server(() => {
    sato = build_tower([1, 2, 3, 20], cars: [(7, 20), (8, 3), (4, none)])
    _ = sign_up("ann2")
    replies = simulate(only: [], () => tasks.map_index(3, i => match i {
      0 => sato.patch("/cars/7", `{"resident":"ann2","height_mm":1900}`)
      1 => sato.post("/cars/4/parking", "")
      else => sato.post("/cars/8/pickup", at("07:00:00"))
    }))

    expect replies.map(reply => reply.status()) == [200, 201, 201]
    expect listed(sato, "park") == [(4, 2)] and sato.get("/cars/7").int_at("shelf") == 20
  })
}
