// The attendant records the lift, the shelves and the cars.
import json
import server/scenarios { anonymous, kill, start }
import ../samples { sample_lift, sample_shelf }
import ./helpers {
  book, build_tower, listed, log_in, move_in, promised_times, refusal_in, register, sign_up, up_to,
  with_server,
}

with scenarios

test "before there's a lift, the service is ready, and a resident has no cars" {
  with_server(() => {
    expect anonymous().get("/healthz").status() == 200
    expect sign_up("ann").get("/cars").body == `{"cars":[]}`
  })
}

test "only the attendant records the lift, and its speeds have to make sense" {
  with_server(() => {
    (sato, lift) = (log_in("sato"), json.encode(sample_lift))
    expect anonymous().put("/lift", lift).status() == 401
    expect sign_up("ann").put("/lift", lift).status() == 403
    expect sato.put("/lift", lift.replace("500", "0")).status() == 400
    expect sato.put("/lift", lift.replace("500", "1001")).status() == 400
    expect sato.put("/lift", lift).int_at("loaded_mm_per_second") == 500
  })
}

test "shelves are recorded once there's a lift, and survive a crash" {
  with_server(() => {
    sato = log_in("sato")
    expect sato.put("/shelves/1", json.encode(sample_shelf(1))).text_at("error") == "no_lift"
    expect sato.put("/lift", json.encode(sample_lift)).status() == 200
    for level in [3, 1, 2] {
      expect sato.put("/shelves/{level}", json.encode(sample_shelf(level))).status() == 200
    }

    expect sato.delete("/shelves/2").status() == 204
    expect sato.delete("/shelves/2").status() == 404
    kill()
    start([])
    tower = sato.get("/tower")
    expect tower.int_at("shelves.size") == 2
    expect tower.json_at("shelves.1") == `{"number":3,"elevation_mm":6000,"max_height_mm":1550}`
  })
}

test "a vacant shelf can't be corrected if a promise would then need a car to be raised" {
  with_server(() => {
    sato = build_tower([1, 2, 20], short: [1], cars: [(7, 2)])
    expect register(sato, 8, shelf: 20, height: 1_900).status() == 201
    book(sato, [7, 8], "07:00:00")
    expect promised_times(sato, [8]) == ["07:01:22"]

    // It would be above Ann's shelf, or level with it.
    shelf = json.encode(sample_shelf(each(30, 2)))
    before = sato.get("/tower").body
    expect refusal_in(sato.put("/shelves/1", shelf)) == "409 promise_at_risk"
    expect sato.get("/tower").body == before and listed(sato, "lower") == [(7, 1), (8, 2)]

    expect sato.delete("/cars/8/pickup").status() == 200
    expect sato.put("/shelves/1", shelf).status() == 200
    expect listed(sato, "lower").is_empty() and promised_times(sato, [7]) == ["07:00:00"]
  })
}

test "a car is seen by its resident and the attendant, and by nobody else" {
  with_server(() => {
    sato = build_tower(up_to(20))
    (ann, bob) = (move_in(sato, "ann", 19), move_in(sato, "bob", 20))
    expect ann.get("/cars/19").body
      == `{"number":19,"resident":"ann","height_mm":1500,"place":"shelf","shelf":19,"movements":[]}`
    expect bob.get("/cars/19").body == bob.get("/cars/18").body
    expect bob.get("/cars/19").status() == 404
    expect bob.get("/cars").int_at("cars.size") == 1 and sato.get("/cars").int_at("cars.size") == 2
    expect sato.get("/tower").int_at("shelves.18.car") == 19

    expect register(ann, 1, shelf: 1, resident: "ann").status() == 403
    expect register(sato, 1, shelf: 1, resident: "nobody").text_at("field") == "resident"
    expect register(sato, 1, shelf: 20, resident: "ann").text_at("error") == "shelf_taken"

    expect ann.delete("/cars/19").status() == 403
    expect sato.delete("/cars/19").status() == 204
    expect register(sato, 19, shelf: 19, resident: "bob").status() == 201
    expect ann.get("/cars/19").status() == 404
  })
}
