// A driver is late, and the neighbours' promises and the lift's movements are revised.
import server/scenarios
import ./helpers {
  ann_takes_her_time, at, book, book_behind_ann, build_tower, listed, move_in, promised_times,
  register, set_clock, timestamp, up_to, with_server,
}

with scenarios

test "when a driver is late, the promises and the movements are revised" {
  with_server(() => {
    sato = build_tower(up_to(20))
    (ann, bob) = (move_in(sato, "ann", 19), move_in(sato, "bob", 20))
    _ = ann.post("/cars/19/pickup", at("07:00:00"))
    booked = bob.post("/cars/20/pickup", at("07:00:00"))
    expect booked.text_at("pickup.promised") == timestamp("07:01:16")
    expect booked.text_at("movements.0.action") == "lower"

    set_clock("07:01:30")
    expect bob.get("/cars/20").text_at("pickup.promised") == timestamp("07:01:46")
    late = ann.post("/cars/19/pickup/late", at("07:30:00"))
    expect late.text_at("pickup.promised") == timestamp("07:30:00")
    expect late.text_at("movements.0.action") == "put_back"
    expect late.int_at("movements.0.to_shelf") == 2
    expect bob.get("/cars/20").text_at("pickup.promised") == timestamp("07:02:04")

    expect ann.delete("/cars/19/pickup").status() == 200
    expect sato.get("/schedule").int_at("pickups.size") == 1
  })
}

test "a neighbour's change is accepted though the clock has moved and dropped promises since the last" {
  with_server(() => {
    sato = build_tower([1, 2, 3])
    residents = [move_in(sato, "ann", 1), move_in(sato, "bob", 2), move_in(sato, "cy", 3)]
    for car in [1, 2] {
      _ = residents[car - 1].post("/cars/{car}/pickup", at("07:00:00"))
    }

    set_clock(each("07:03:00", "07:06:05"))
    promise = residents[1].get("/cars/2").text_at("pickup.promised")
    expect promise > timestamp("07:03:00")
    expect residents[2].post("/cars/3/pickup", `{}`).status() == 201
    expect residents[1].get("/cars/2").text_at("pickup.promised") == promise
    expect not sato.get("/schedule").contains("plan_discarded_at")
  })
}

test "after a late driver, a neighbour's parking waits for the promised pickups" {
  with_server(() => {
    sato = ann_takes_her_time()
    set_clock("07:11:00")
    reply = match each("collect", "cancel", "late") {
      "collect" => sato.post("/cars/7/pickup/collected", "")
      "cancel" => sato.delete("/cars/7/pickup")
      else => sato.post("/cars/7/pickup/late", at("08:00:00"))
    }

    expect reply.status() == 200
    expect promised_times(sato, [8, 9]) == ["07:14:00", "07:15:16"]
    expect listed(sato, "park") == [(4, 20)]
  })
}

test "a driver who never comes costs the same, whether or not a neighbour is waiting to park" {
  with_server(() => {
    sato = ann_takes_her_time(is_dee_home: each(true, false))
    set_clock("07:14:01")
    expect promised_times(sato, [8, 9]) == ["07:14:42", "07:16:52"]
  })
}

test "after a late driver, a whole queue of cars waits for the promised pickups" {
  with_server(() => {
    sato = book_behind_ann("07:15:00", high_shelves: [17, 18, 19, 20], away: [4, 1, 2, 3])
    expect promised_times(sato, [9]) == ["07:16:16"]
    set_clock("07:00:00")
    for car in [4, 1, 2, 3] { expect sato.post("/cars/{car}/parking", "").status() == 201 }
    set_clock("07:04:00")
    expect sato.post("/cars/7/pickup/collected", "").status() == 200
    expect promised_times(sato, [9]) == ["07:16:16"]
    expect listed(sato, "park") == [(4, 20), (1, 19), (2, 18), (3, 17)]
  })
}

test "after late drivers, no promise slips for a lowering that nobody needs" {
  with_server(() => {
    sato = build_tower([1, 2, 3, 4, 5, 6, 7, 10, 15, 20, 30])
    for car in [5, 6, 7, 10, 15, 20, 30] { expect register(sato, car, shelf: car).status() == 201 }
    set_clock("06:59:00")
    book(sato, [5, 6, 7], "07:00:00")
    book(sato, [10, 30], "07:21:00")
    book(sato, [15], "07:25:00")
    book(sato, [20], "07:30:00")
    for (car, clock) in [(5, "07:04:18"), (6, "07:10:46"), (7, "07:16:08")] {
      set_clock(clock)
      expect sato.post("/cars/{car}/pickup/collected", "").status() == 200
    }

    expect promised_times(sato, [10, 30, 15, 20])
      == ["07:21:00", "07:22:16", "07:25:00", "07:30:00"]
  })
}
