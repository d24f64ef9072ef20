// A driver never comes, or leaves without reporting it.
import tasks
import server/scenarios { Reply, kill, move_clock, start }
import ./helpers {
  ann_and_bob, at, book, build_tower, move_in, refusal_in, set_clock, timestamp, up_to, with_server,
}

with scenarios

fn expect_only_movement(car: Reply, action: Str, from: Str, until: Str) {
  expect car.int_at("movements.size") == 1 and car.text_at("movements.0.action") == action
  expect car.text_at("movements.0.start") == timestamp(from)
  expect car.text_at("movements.0.end") == timestamp(until)
}

test "a driver can see that they missed their pickup" {
  with_server(() => {
    ann = move_in(build_tower(up_to(20)), "ann", 1)
    _ = ann.post("/cars/1/pickup", at("07:00:00"))
    set_clock("07:10:00")
    car = ann.get("/cars/1")
    expect car.text_at("missed_pickup") == timestamp("07:00:00") and car.int_at("shelf") == 1
    expect ann.delete("/cars/1/pickup").text_at("error") == "no_pickup"
  })
}

test "a driver who left without reporting it is given a turn to drive in" {
  with_server(() => {
    (sato, ann, _) = ann_and_bob([1, 2, 20])
    book(ann, [7], "07:00:00")
    set_clock("18:00:00")
    caller = if each(true, false) { ann } else { sato }
    car = caller.post("/cars/7/parking", "")
    expect car.status() == 201
    expect car.text_at("place") == "waiting" and not car.contains("missed_pickup")
    expect_only_movement(car, "park", from: "18:00:02", until: "18:02:32")
    expect car.int_at("movements.0.to_shelf") == 20
    expect not sato.get("/tower").json_at("shelves.0").contains("car")
  })
}

test "a driver may report having left after their pickup was missed" {
  with_server(() => {
    (_, ann, _) = ann_and_bob([1, 2, 20])
    book(ann, [7], "07:00:00")
    set_clock("07:30:00")
    car = ann.post("/cars/7/pickup/collected", "")
    expect car.status() == 200
    expect car.text_at("place") == "away" and not car.contains("missed_pickup")

    kill()
    start([])
    expect ann.get("/cars/7").body == car.body
    expect refusal_in(ann.post("/cars/7/pickup/collected", "")) == "404 no_pickup"
    expect refusal_in(ann.post("/cars/7/pickup", at("09:00:00"))) == "409 not_parked"
    expect ann.post("/cars/7/parking", "").status() == 201
  })
}

test "a driver's word isn't taken while their car is being put back" {
  with_server(() => {
    (_, ann, _) = ann_and_bob([1, 2, 20])
    book(ann, [7], "07:00:00")
    set_clock("07:06:05")
    for action in ["parking", "pickup/collected"] {
      expect refusal_in(ann.post("/cars/7/{action}", "")) == "409 on_the_lift"
    }

    car = ann.get("/cars/7")
    expect_only_movement(car, "put_back", from: "07:06:00", until: "07:06:14")
    expect car.text_at("missed_pickup") == timestamp("07:00:00")
  })
}

test "a driver who left unreported waits for a neighbour's pickup, and may leave the queue" {
  with_server(() => {
    (_, ann, bob) = ann_and_bob([1, 2, 20])
    book(ann, [7], "07:00:00")
    set_clock("17:00:00")
    expect bob.post("/cars/8/pickup", at("18:01:00")).status() == 201
    set_clock("18:00:00")
    car = ann.post("/cars/7/parking", "")
    expect_only_movement(car, "park", from: "18:02:00", until: "18:04:30")
    expect bob.get("/cars/8").text_at("pickup.promised") == timestamp("18:01:00")

    set_clock("18:00:30")
    gone = ann.delete("/cars/7/parking")
    expect gone.text_at("place") == "away" and not gone.contains("missed_pickup")
  })
}

test "a missed pickup lets no neighbour say that a car has left" {
  with_server(() => {
    (_, ann, bob) = ann_and_bob([1, 2, 20])
    book(ann, [7], "07:00:00")
    set_clock("18:00:00")
    for action in ["parking", "pickup/collected"] {
      expect refusal_in(bob.post("/cars/7/{action}", "")) == "404 no_such_car"
    }

    expect ann.get("/cars/7").int_at("shelf") == 1
    expect refusal_in(bob.post("/cars/8/parking", "")) == "409 not_away"
    expect refusal_in(bob.post("/cars/8/pickup/collected", "")) == "404 no_pickup"
  })
}

test "a car that's booked again after a missed pickup is taken to be there" {
  with_server(() => {
    (_, ann, _) = ann_and_bob([1, 2, 20])
    book(ann, [7], "07:00:00")
    set_clock("07:30:00")
    expect ann.post("/cars/7/pickup", at("09:00:00")).status() == 201
    set_clock("07:31:00")
    expect refusal_in(ann.post("/cars/7/parking", "")) == "409 not_away"
    expect refusal_in(ann.post("/cars/7/pickup/collected", "")) == "409 not_at_entrance"
    expect ann.get("/cars/7").text_at("pickup.promised") == timestamp("09:00:00")
  })
}

test "whatever fails, a car that comes home unreported gives up its shelf only for a turn" {
  with_server(() => {
    (sato, ann, _) = ann_and_bob([1, 2, 20])
    book(ann, [7], "07:00:00")
    set_clock("18:00:00")
    callers = [ann, sato]
    replies = simulate(() => tasks.map_index(2, i => callers[i].post("/cars/7/parking", "")))
    accepted = replies.count(reply => reply.end is :status(201))
    move_clock(1h)
    car = ann.get("/cars/7")
    if car.contains("missed_pickup") {
      expect car.int_at("shelf") == 1 and accepted == 0
    } else {
      expect car.int_at("shelf") == 20 and accepted <= 1
    }
  })
}
