// Drivers book their cars, drive out and come home.
import tasks
import server/scenarios { Reply, TestClient, day, kill, move_clock, start, wait }
import ./helpers {
  ann_and_bob, at, book, build_tower, listed, log_in, move_in, refusal_in, register, set_clock,
  sign_up, timestamp, up_to, with_server,
}

with scenarios

test "a car is lowered in the night, and fetched just in time for its driver" {
  with_server(() => {
    sato = build_tower([1, 20], short: [1])
    book(move_in(sato, "ann", 7, shelf: 20), [7], "07:00:00")
    movements = [
      ("empty", "00:59:20", "01:00:00"),
      ("lower", "01:00:00", "01:01:36"),
      ("fetch", "06:59:46", "07:00:00"),
      ("hand_over", "07:00:00", "07:01:00"),
    ]

    schedule = sato.get("/schedule")
    expect schedule.int_at("movements.size") == 4 and listed(sato, "lower") == [(7, 1)]
    for i, (action, from, until) in movements {
      expect schedule.text_at("movements.{i}.action") == action
      expect schedule.text_at("movements.{i}.start") == timestamp(from)
      expect schedule.text_at("movements.{i}.end") == timestamp(until)
    }
  })
}

test "a booked car comes down for its driver, even across a crash" {
  with_server(() => {
    sato = build_tower(up_to(20))
    (ann, bob) = (move_in(sato, "ann", 1), move_in(sato, "bob", 2))
    booked = ann.post("/cars/1/pickup", at("07:00:00"))
    expect booked.status() == 201 and booked.text_at("pickup.promised") == timestamp("07:00:00")
    expect bob.post("/cars/1/pickup", at("08:00:00")).status() == 404

    second = bob.post("/cars/2/pickup", `{"at":"2027-01-10T22:00:00Z"}`)
    expect second.text_at("pickup.wanted") == timestamp("07:00:00")
    expect second.text_at("pickup.promised") == timestamp("07:01:22")
    expect second.int_at("movements.size") == 2
    expect bob.get("/schedule").status() == 403
    expect sato.get("/schedule").json_at("movements.1")
      == `{"action":"fetch","car":1,"from_shelf":1,"from_mm":2000,"to_mm":0,`
        + `"start":"2027-01-11T06:59:46+09:00","end":"2027-01-11T07:00:00+09:00"}`

    kill()
    start([])
    set_clock("06:59:50")
    expect ann.get("/cars/1").text_at("place") == "lift"
    expect ann.post("/cars/1/pickup/collected", "").text_at("error") == "not_at_entrance"
    set_clock("07:00:20")
    expect ann.get("/cars/1").text_at("place") == "entrance"
    expect bob.post("/cars/1/pickup/collected", "").status() == 404
    expect sato.post("/cars/1/pickup/collected", "").text_at("place") == "away"
    expect sato.get("/schedule").int_at("pickups.size") == 1
  })
}

test "a booking's time may be left out, but can't be past, far off or malformed" {
  with_server(() => {
    ann = move_in(build_tower(up_to(20)), "ann", 1)
    expect ann.post("/cars/1/pickup", `{"at":"0001-01-01T00:00:00Z"}`).text_at("error")
      == "in_the_past"
    expect ann.post("/cars/1/pickup", `{"at":"9999-12-31T23:59:59Z"}`).text_at("error")
      == "too_far_ahead"
    expect ann.post("/cars/1/pickup", `{"at":"07:00"}`).text_at("field") == "at"
    expect ann.post("/cars/1/pickup", `{}`)
      .text_at("pickup.promised")
      .starts_with("2027-01-10T20:00:")
  })
}

test "a booking is rounded up to a whole second, and may be just 366 days ahead" {
  with_server(() => {
    ann = move_in(build_tower([1]), "ann", 7, shelf: 1)
    car = ann.post("/cars/7/pickup", at("07:00:00.001"))
    expect car.text_at("pickup.wanted") == timestamp("07:00:01")
    expect car.text_at("pickup.promised") == timestamp("07:00:01")
    expect ann.delete("/cars/7/pickup").status() == 200

    expect refusal_in(ann.post("/cars/7/pickup", `{"at":"2028-01-11T20:00:01+09:00"}`))
      == "400 too_far_ahead"
    expect ann.post("/cars/7/pickup", `{"at":"2028-01-11T20:00:00+09:00"}`).status() == 201
  })
}

test "a car that comes home waits for the lift, and is then stored" {
  with_server(() => {
    sato = build_tower(up_to(20))
    (ann, bob) = (move_in(sato, "ann", 1), sign_up("bob"))
    expect register(sato, 2, shelf: none, resident: "bob").text_at("place") == "away"
    expect ann.post("/cars/1/pickup", `{}`).status() == 201
    expect bob.post("/cars/2/parking", "").text_at("place") == "waiting"
    expect bob.delete("/cars/2/parking").text_at("place") == "away"
    expect bob.post("/cars/2/parking", "").int_at("movements.0.to_shelf") == 20

    wait(30s)
    expect ann.post("/cars/1/pickup/collected", "").status() == 200
    wait(3m)
    expect bob.get("/cars/2").int_at("shelf") == 20
  })
}

// `simulate` runs this many times, with the server's tasks in a different order in each.
test "residents who book the same time at once each get their own, and keep it" {
  with_server(() => {
    sato = build_tower([1, 2, 3])
    residents = [move_in(sato, "ann", 1), move_in(sato, "bob", 2), move_in(sato, "cy", 3)]
    replies = simulate(only: [], () => tasks.map_index(3, i => {
      residents[i].post("/cars/{i + 1}/pickup", at("07:00:00"))
    }))

    promises = replies.map(reply => reply.text_at("pickup.promised"))
    expect Set.of(promises).size == 3 and promises.has(timestamp("07:00:00"))
    for i, promise in promises {
      expect residents[i].get("/cars/{i + 1}").text_at("pickup.promised") == promise
    }
  })
}

fn book_with_key(client: TestClient, car: Int) -> Reply {
  client.with_header("idempotency-key", "key-{car}").post("/cars/{car}/pickup", at("07:00:00"))
}

// Each run has a different fault: a crash, a power loss, a full disk or a failed sync.
test "whatever fails, a promise that was sent is kept, and a booking can be retried" {
  with_server(() => {
    sato = build_tower([1, 2])
    residents = [move_in(sato, "ann", 1), move_in(sato, "bob", 2)]
    replies = simulate(() => tasks.map_index(2, i => book_with_key(residents[i], i + 1)))
    for i, reply in replies {
      retry = book_with_key(residents[i], i + 1)
      expect retry.status() == 201
      promise = residents[i].get("/cars/{i + 1}").text_at("pickup.promised")
      expect retry.text_at("pickup.promised") == promise
      if reply.end is :status(201) { expect reply.text_at("pickup.promised") == promise }
    }
  })
}

test "a clock that jumps ahead is believed for good once a change to the tower is saved" {
  with_server(() => {
    (sato, ann, bob) = ann_and_bob([1, 2, 20])
    book(ann, [7], "07:00:00")
    is_saved = each(false, true)
    move_clock(day * 7)
    expect log_in("ann").get("/cars/7").contains("missed_pickup")
    if is_saved { expect sato.delete("/shelves/20").status() == 204 }

    move_clock(day * -7)
    kill()
    start([])
    expect ann.get("/cars/7").contains("missed_pickup") == is_saved
    expect sato.get("/schedule").text_at("now").starts_with("2027-01-17") == is_saved
    booked = bob.post("/cars/8/pickup", at("08:00:00"))
    if is_saved {
      expect refusal_in(booked) == "400 in_the_past"
    } else {
      expect booked.status() == 201
    }
  })
}
