// Commuters set weekly routines, which book for them.
import json
import tasks
import server/scenarios { Reply, TestClient, kill, start }
import ./helpers {
  ann_and_bob, at, expect_no_pickup, expect_ordinary_pickup, expect_routine_pickup, refusal_in,
  register, set_clock, timestamp, weekdays, with_server,
}

with scenarios

// Most of these scenes begin on the 8th, so a routine has a weekend to pass over.
const friday = 8

fn weekdays_but(dates: List<Text>) -> Text {
  weekdays.replace(`}}`, `},"skip":` + json.encode(dates) + `}`)
}

test "a routine survives a crash, and goes when it or its car is removed" {
  with_server(date: friday, () => {
    (sato, ann, _) = ann_and_bob()
    expect sato.put("/cars/7/routine", weekdays).status() == 200
    kill()
    start([])
    expect ann.get("/cars").json_at("cars.0.routine") == weekdays_but([])

    if each(true, false) {
      expect ann.delete("/cars/7/routine").status() == 200
    } else {
      expect sato.delete("/cars/7").status() == 204
      expect register(sato, 7, shelf: 1, resident: "ann").status() == 201
    }

    expect not ann.get("/cars/7").contains("routine")
    expect refusal_in(ann.delete("/cars/7/routine")) == "404 no_routine"
  })
}

test "a routine that's malformed, or is sent by a neighbour, changes nothing" {
  with_server(date: friday, () => {
    (_, ann, bob) = ann_and_bob()
    car = ann.put("/cars/7/routine", weekdays)
    malformed: List<Text> = [
      `{}`,
      `{"times":{}}`,
      `{"times":{"monday":"07:00"}}`,
      `{"times":{"mon":"07:00","monday":"07:00"}}`,
      `{"times":{"mon":"07:00","mon":"08:00"}}`,
      `{"times":{"mon":"07:00","tue":null}}`,
      `{"times":{"mon":"24:00"}}`,
      `{"times":{"mon":"7:00"}}`,
      `{"times":{"mon":"07:00:00"}}`,
      `{"times":{"mon":{"hour":7,"minute":0}}}`,
      `{"times":{"mon":"07:00"},"skip":null}`,
      `{"times":{"mon":"07:00"},"skip":[20829]}`,
      `{"times":{"mon":"07:00"},"skips":[]}`,
    ]

    for body in malformed { expect ann.put("/cars/7/routine", body).status() == 400 }
    for date in ["2027-02-30", "2028-01-10", "2027-1-11", "20270111", "2027-01-11T00:00:00Z"] {
      expect ann.put("/cars/7/routine", weekdays_but([date])).status() == 400
    }

    expect refusal_in(bob.put("/cars/7/routine", weekdays)) == "404 no_such_car"
    expect refusal_in(bob.delete("/cars/7/routine")) == "404 no_such_car"
    expect ann.get("/cars/7").body == car.body
    expect ann.put("/cars/7/routine", weekdays_but(["2028-01-09", "0001-01-01"])).json_at("routine")
      == weekdays_but(["2028-01-09"])
  })
}

test "a routine books when it's set, and again when the car comes home" {
  with_server(date: friday, () => {
    (sato, ann, _) = ann_and_bob()
    car = ann.put("/cars/7/routine", weekdays)
    expect car.json_at("routine") == weekdays_but([])
    expect_routine_pickup(car, 11)
    expect sato.get("/schedule").json_at("pickups.0") == car.json_at("pickup")

    set_clock("07:00:30")
    gone = ann.post("/cars/7/pickup/collected", "")
    expect gone.text_at("place") == "away"
    expect_no_pickup(gone)
    expect_no_pickup(ann.put("/cars/7/routine", weekdays))

    kill()
    start([])
    set_clock("18:00:00")
    home = ann.post("/cars/7/parking", "")
    expect home.text_at("place") == "waiting"
    expect_routine_pickup(home, 12, status: 201)

    out_again = ann.delete("/cars/7/parking")
    expect_no_pickup(out_again)
    expect out_again.json_at("routine.skip") == "[]"
  })
}

test "a commuter's week goes as README.md shows" {
  with_server(date: friday, () => {
    (_, ann, _) = ann_and_bob()
    routine = weekdays_but(["2027-01-13"]).replace(`"fri":"07:00"`, `"fri":"07:30"`)
    expect_routine_pickup(ann.put("/cars/7/routine", routine), 11)
    for (date, next) in [(11, 12), (12, 14)] {
      expect_routine_pickup(commute(ann, date, leaves: "07:00:30"), next, status: 201)
    }

    set_clock("12:00:00", date: 13)
    canceled = ann.delete("/cars/7/pickup")
    expect canceled.json_at("routine.skip") == `["2027-01-13","2027-01-14"]`
    expect_routine_pickup(canceled, 15, "07:30:00")

    set_clock("12:00:00", date: 14)
    by_hand = ann.post("/cars/7/pickup", at("09:00:00", date: 15))
    expect_ordinary_pickup(by_hand, 15, "09:00:00", status: 201)
    expect_routine_pickup(commute(ann, 15, leaves: "09:00:30"), 18, status: 201)
  })
}

// Ann collects her car, and asks to park at 18:00. Returns the reply to that.
fn commute(ann: TestClient, date: Int, leaves: Str) -> Reply {
  set_clock(leaves, date)
  expect_no_pickup(ann.post("/cars/7/pickup/collected", ""))
  set_clock("18:00:00", date)
  ann.post("/cars/7/parking", "")
}

test "a routine has no priority, and keeps its promise through a change that spares it" {
  with_server(date: friday, () => {
    (_, ann, bob) = ann_and_bob()
    promise = bob.post("/cars/8/pickup", at("07:00:00")).json_at("pickup")
    expect_routine_pickup(ann.put("/cars/7/routine", weekdays), 11, "07:01:16")
    expect bob.get("/cars/8").json_at("pickup") == promise and not promise.contains("from_routine")

    expect bob.delete("/cars/8/pickup").status() == 200
    late_fridays = weekdays.replace(`"fri":"07:00"`, `"fri":"07:30"`)
    expect_routine_pickup(ann.put("/cars/7/routine", late_fridays), 11, "07:01:16")

    days_off = weekdays_but(["2027-02-11", "2027-01-11", "2027-01-01", "2027-01-11"])
    car = ann.put("/cars/7/routine", days_off)
    expect car.json_at("routine.skip") == `["2027-01-11","2027-02-11"]`
    expect_routine_pickup(car, 12)
    expect_routine_pickup(ann.put("/cars/7/routine", weekdays), 11)
  })
}

test "a missed pickup pauses the routine until the car comes home" {
  with_server(date: friday, () => {
    (sato, ann, _) = ann_and_bob()
    _ = ann.put("/cars/7/routine", weekdays)
    set_clock("12:00:00")
    var replies: List<Reply> = [ann.get("/cars/7")]
    if each(false, true) { replies.push(ann.delete("/cars/7/routine")) }
    replies.push(ann.put("/cars/7/routine", weekdays))
    for date in [12, 13] {
      set_clock("07:00:00", date)
      expect sato.get("/schedule").int_at("movements.size") == 0
      replies.push(ann.get("/cars/7"))
    }

    for car in replies {
      expect_no_pickup(car)
      expect car.text_at("missed_pickup") == timestamp("07:00:00")
    }

    set_clock("18:00:00", date: 13)
    home = ann.post("/cars/7/parking", "")
    expect not home.contains("missed_pickup")
    expect_routine_pickup(home, 14, status: 201)
  })
}

test "a paused routine carries on when a booking by hand is canceled" {
  with_server(() => {
    (_, ann, _) = ann_and_bob()
    _ = ann.put("/cars/7/routine", weekdays)
    set_clock("12:00:00")
    by_hand = ann.post("/cars/7/pickup", at("15:00:00"))
    expect_ordinary_pickup(by_hand, 11, "15:00:00", status: 201)
    expect not by_hand.contains("missed_pickup")

    canceled = ann.delete("/cars/7/pickup")
    expect_routine_pickup(canceled, 12)
    expect canceled.json_at("routine.skip") == "[]"
  })
}

test "canceling a routine pickup skips its date, and books the next" {
  with_server(date: friday, () => {
    (_, ann, _) = ann_and_bob()
    _ = ann.put("/cars/7/routine", weekdays_but(["2027-01-13"]))
    expect_routine_pickup(ann.delete("/cars/7/pickup"), 12)
    car = ann.delete("/cars/7/pickup")
    expect_routine_pickup(car, 14)
    expect car.json_at("routine.skip") == `["2027-01-11","2027-01-12","2027-01-13"]`
  })
}

test "whatever fails, a cancellation that's retried with its key skips just one day" {
  with_server(date: friday, () => {
    (_, ann, _) = ann_and_bob()
    _ = ann.put("/cars/7/routine", weekdays)
    keyed = ann.with_header("idempotency-key", "monday-off")
    _ = simulate(() => keyed.delete("/cars/7/pickup"))
    expect_routine_pickup(keyed.delete("/cars/7/pickup"), 12)
    expect ann.get("/cars/7").json_at("routine.skip") == `["2027-01-11"]`
  })
}

test "reporting late for a routine pickup skips its date, and makes it an ordinary one" {
  with_server(date: friday, () => {
    (_, ann, _) = ann_and_bob()
    _ = ann.put("/cars/7/routine", weekdays)
    late = ann.post("/cars/7/pickup/late", at("08:00:00"))
    expect_ordinary_pickup(late, 11, "08:00:00")
    expect late.json_at("routine.skip") == `["2027-01-11"]`

    car = ann.delete("/cars/7/routine")
    expect_ordinary_pickup(car, 11, "08:00:00")
    expect not car.contains("routine")
    expect refusal_in(ann.delete("/cars/7/routine")) == "404 no_routine"
  })
}

test "an errand ahead of a routine pickup replaces it until the car is home" {
  with_server(date: friday, () => {
    (_, ann, _) = ann_and_bob()
    _ = ann.put("/cars/7/routine", weekdays)
    canceled = ann.delete("/cars/7/pickup")
    expect canceled.json_at("routine.skip") == `["2027-01-11"]`
    expect_routine_pickup(canceled, 12)

    expect_ordinary_pickup(ann.post("/cars/7/pickup", at("10:00:00", date: 9)), 9, "10:00:00", 201)
    set_clock("10:00:00", date: 9)
    expect_no_pickup(ann.post("/cars/7/pickup/collected", ""))
    set_clock("15:00:00", date: 9)
    expect_routine_pickup(ann.post("/cars/7/parking", ""), 12, status: 201)

    set_clock("23:59:59")
    expect ann.get("/cars/7").json_at("routine.skip") == `["2027-01-11"]`
    set_clock("00:00:00", date: 12)
    expect ann.get("/cars/7").json_at("routine.skip") == "[]"
  })
}

test "a booking by hand replaces that day's routine pickup, until it's canceled" {
  with_server(date: friday, () => {
    (_, ann, _) = ann_and_bob()
    _ = ann.put("/cars/7/routine", weekdays)
    expect refusal_in(ann.post("/cars/7/pickup", at("09:00:00", date: 12))) == "409 already_booked"
    expect refusal_in(ann.post("/cars/7/pickup", at("09:00:00", date: 7))) == "400 in_the_past"
    expect_routine_pickup(ann.get("/cars/7"), 11)

    expect_ordinary_pickup(ann.post("/cars/7/pickup", at("09:00:00")), 11, "09:00:00", 201)
    expect refusal_in(ann.post("/cars/7/pickup", at("08:00:00"))) == "409 already_booked"
    expect_ordinary_pickup(ann.put("/cars/7/routine", weekdays), 11, "09:00:00")
    canceled = ann.delete("/cars/7/pickup")
    expect_routine_pickup(canceled, 11)
    expect canceled.json_at("routine.skip") == "[]"
  })
}

test "booking the routine's own time by hand is a new booking, and may be promised sooner" {
  with_server(date: friday, () => {
    (_, ann, bob) = ann_and_bob()
    _ = bob.put("/cars/8/routine", weekdays)
    expect_routine_pickup(ann.put("/cars/7/routine", weekdays), 11, "07:01:16")
    _ = bob.delete("/cars/8/routine")
    expect_ordinary_pickup(ann.post("/cars/7/pickup", at("07:00:00")), 11, "07:00:00", 201)
  })
}

test "a routine needs 30 minutes' notice, and its pickup stands once the fetch has begun" {
  with_server(date: friday, () => {
    (_, ann, bob) = ann_and_bob()
    set_clock("06:30:00")
    car = ann.put("/cars/7/routine", weekdays)
    expect_routine_pickup(car, 11)
    expect car.text_at("movements.0.start") == timestamp("06:59:46")
    set_clock("06:30:01")
    expect_routine_pickup(bob.put("/cars/8/routine", weekdays), 12)
    expect_no_pickup(bob.delete("/cars/8/routine"))

    set_clock("06:59:50")
    expect refusal_in(ann.post("/cars/7/pickup", at("09:00:00"))) == "409 already_booked"
    expect_routine_pickup(ann.delete("/cars/7/routine"), 11)
  })
}

test "whichever request arrives first, a booking by hand wins, and a neighbour keeps their promise" {
  with_server(date: friday, () => {
    (sato, ann, bob) = ann_and_bob()
    replies = simulate(only: [], () => tasks.map_index(3, i => match i {
      0 => ann.post("/cars/7/pickup", at("07:00:00"))
      1 => bob.put("/cars/8/routine", weekdays)
      else => sato.put("/cars/7/routine", weekdays)
    }))

    expect replies.map(reply => reply.status()) == [201, 200, 200]
    expect ann.get("/cars/7").json_at("pickup") == replies[0].json_at("pickup")
    expect bob.get("/cars/8").json_at("pickup") == replies[1].json_at("pickup")
  })
}
