// Drivers ask for extra time to drive out.
import tasks
import server/scenarios { Reply, kill, start }
import ./helpers {
  ann_and_bob, at, expect_ordinary_pickup, expect_routine_pickup, extra, refusal_in, register,
  set_clock, timestamp, weekdays, with_server,
}

with scenarios

// A car's handover is the last of its movements.
fn expect_handover(car: Reply, date: Int, from: Str, until: Str) {
  last = "movements.{car.int_at("movements.size") - 1}"
  expect car.text_at("pickup.promised") == timestamp(from, date)
  expect car.text_at("{last}.action") == "hand_over"
  expect car.text_at("{last}.start") == timestamp(from, date)
  expect car.text_at("{last}.end") == timestamp(until, date)
}

test "extra time is shown with its car unless it's 0, and survives a crash" {
  with_server(() => {
    (sato, ann, _) = ann_and_bob()
    plain = ann.get("/cars/7").body
    expect ann.put("/cars/7/extra_time", extra(1)).int_at("extra_seconds") == 1
    kill()
    start([])
    expect sato.get("/cars").int_at("cars.0.extra_seconds") == 1
    expect ann.put("/cars/7/extra_time", extra(0)).body == plain
  })
}

test "extra time that's malformed, or is sent by a neighbour, changes nothing" {
  with_server(() => {
    (sato, ann, bob) = ann_and_bob()
    expect sato.put("/cars/7/extra_time", extra(600)).status() == 200
    malformed: List<Text> = [
      `{}`,
      extra(-1),
      extra(601),
      `{"seconds":1.5}`,
      `{"seconds":null}`,
      `{"seconds":"120"}`,
    ]
    for body in malformed { expect ann.put("/cars/7/extra_time", body).status() == 400 }
    expect refusal_in(bob.put("/cars/7/extra_time", extra(120))) == "404 no_such_car"
    expect ann.get("/cars/7").int_at("extra_seconds") == 600
  })
}

test "extra time can't be set while the car is on the lift, and goes when the car is removed" {
  with_server(() => {
    (sato, ann, _) = ann_and_bob()
    _ = ann.post("/cars/7/pickup", at("07:00:00"))
    for clock in ["06:59:50", "07:00:10"] {
      set_clock(clock)
      expect refusal_in(ann.put("/cars/7/extra_time", extra(120))) == "409 on_the_lift"
      expect_handover(ann.get("/cars/7"), 11, from: "07:00:00", until: "07:01:00")
    }

    expect ann.post("/cars/7/pickup/collected", "").status() == 200
    expect ann.put("/cars/7/extra_time", extra(120)).status() == 200
    expect sato.delete("/cars/7").status() == 204
    again = register(sato, 7, shelf: 1, resident: "ann")
    expect again.status() == 201 and not again.contains("extra_seconds")
  })
}

test "a handover lasts for its car's extra time, and the next booking waits for that" {
  with_server(() => {
    (_, ann, bob) = ann_and_bob()
    car = ann.put("/cars/7/extra_time", extra(120))
    expect car.status() == 200 and car.int_at("extra_seconds") == 120
    at_seven = at("07:00:00")
    expect_handover(ann.post("/cars/7/pickup", at_seven), 11, from: "07:00:00", until: "07:03:00")
    second = bob.post("/cars/8/pickup", at_seven)
    expect_handover(second, 11, from: "07:03:22", until: "07:04:22")
    expect not second.contains("extra_seconds")

    plain = ann.put("/cars/7/extra_time", extra(0))
    expect plain.status() == 200 and not plain.contains("extra_seconds")
    expect_handover(plain, 11, from: "07:00:00", until: "07:01:00")
    expect_handover(bob.get("/cars/8"), 11, from: "07:03:22", until: "07:04:22")
  })
}

test "extra time applies to a routine's pickups, and not to driving in" {
  with_server(() => {
    (_, ann, _) = ann_and_bob()
    _ = ann.put("/cars/7/routine", weekdays)
    car = ann.put("/cars/7/extra_time", extra(120))
    expect_routine_pickup(car, 11)
    expect_handover(car, 11, from: "07:00:00", until: "07:03:00")
    set_clock("07:02:30")
    expect ann.post("/cars/7/pickup/collected", "").status() == 200

    kill()
    start([])
    set_clock("18:00:00")
    home = ann.post("/cars/7/parking", "")
    expect home.text_at("movements.0.action") == "park"
    expect home.text_at("movements.0.start") == timestamp("18:00:00")
    expect home.text_at("movements.0.end") == timestamp("18:01:14")
    expect_handover(home, 12, from: "07:00:00", until: "07:03:00")
  })
}

test "a late driver keeps their extra time, and frees the lift as soon as they leave" {
  with_server(() => {
    (_, ann, bob) = ann_and_bob()
    _ = ann.put("/cars/7/extra_time", extra(120))
    _ = ann.post("/cars/7/pickup", at("07:00:00"))
    late = ann.post("/cars/7/pickup/late", at("08:00:00"))
    expect_handover(late, 11, from: "08:00:00", until: "08:03:00")
    set_clock("08:00:30")
    expect ann.post("/cars/7/pickup/collected", "").status() == 200
    expect_ordinary_pickup(bob.post("/cars/8/pickup", `{}`), 11, "08:00:52", 201)
  })
}

test "the lift waits out the extra time too, and setting it leaves a missed pickup" {
  with_server(() => {
    (_, ann, _) = ann_and_bob()
    _ = ann.put("/cars/7/extra_time", extra(120))
    _ = ann.post("/cars/7/pickup", at("07:00:00"))
    set_clock("07:07:59")
    overdue = ann.get("/cars/7")
    expect overdue.text_at("place") == "entrance"
    expect_ordinary_pickup(overdue, 11, "07:00:00")
    set_clock("07:08:00")
    expect ann.get("/cars/7").text_at("missed_pickup") == timestamp("07:00:00")

    set_clock("12:00:00")
    car = ann.put("/cars/7/extra_time", extra(60))
    expect car.status() == 200 and car.int_at("extra_seconds") == 60
    expect car.text_at("missed_pickup") == timestamp("07:00:00")
  })
}

test "of extra time and a neighbour's booking that compete, the first to arrive stands" {
  with_server(() => {
    (_, ann, bob) = ann_and_bob()
    before = ann.post("/cars/7/pickup", at("07:00:00"))
    replies = simulate(only: [], () => tasks.map_index(2, i => match i {
      0 => ann.put("/cars/7/extra_time", extra(120))
      else => bob.post("/cars/8/pickup", at("07:00:00"))
    }))

    expect bob.get("/cars/8").body == replies[1].body
    if replies[0].status() == 200 {
      expect_ordinary_pickup(replies[1], 11, "07:03:22", 201)
      expect_handover(ann.get("/cars/7"), 11, from: "07:00:00", until: "07:03:00")
    } else {
      expect_ordinary_pickup(replies[1], 11, "07:01:22", 201)
      expect refusal_in(replies[0]) == "409 promise_at_risk"
      expect ann.get("/cars/7").body == before.body
    }
  })
}
