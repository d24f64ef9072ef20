// The library's searches, which try every route for a leak or a broken rule.
import json
import server/access_test { Customer }
import server/request_search
import server/scenarios { anonymous, wait }
import server/two_worlds
import ../samples { daily_at }
import ./helpers {
  build_tower, extra, log_in, move_in, register, sign_up, up_to, weekdays, with_clock_untouched,
}

with scenarios

// If Bob books his own car for Ann's time, his promise has to tell him that the lift is busy then.
// So that route is left out for her booking, and the scene has him try it on her car.
test "Bob can't tell that Ann has a car, or that she has booked it" {
  set_time_limit(5m)
  secret_is_a_booking = each(false, true)
  except: List<Str> = if secret_is_a_booking { ["POST /cars/:car/pickup"] } else { [] }
  two_worlds.run(with_clock_untouched, worlds => {
    sato = build_tower([1, 2, 3])
    (ann, bob) = (sign_up("ann"), move_in(sato, "bob", 1))
    if secret_is_a_booking {
      expect register(sato, 2, shelf: 2, resident: "ann").status() == 201
    }

    _ = worlds.secretly(owner: ann, outsiders: [bob, anonymous()], () => {
      if secret_is_a_booking {
        ann.post("/cars/2/pickup", `{"at":"2027-04-01T07:00:00+09:00"}`)
      } else {
        register(sato, 2, shelf: 2, resident: "ann")
      }
    })

    worlds.also_get(["/cars/2"])
    for action in ["pickup", "pickup/late"] {
      _ = bob.post("/cars/2/{action}", `{"at":"2027-03-02T07:00:00+09:00"}`)
    }

    for action in ["pickup/collected", "parking"] { _ = bob.post("/cars/2/{action}", "") }
    for action in ["pickup", "parking", "routine"] { _ = bob.delete("/cars/2/{action}") }
    _ = bob.put("/cars/2/routine", weekdays)
    _ = bob.put("/cars/2/extra_time", extra(120))
    _ = bob.patch("/cars/2", `{"resident":"bob"}`)
  }, except)
}

// The next two tests find every route by themselves, given one request that works for each.
fn with_tower(scene: fn()) {
  with_clock_untouched(() => {
    _ = build_tower(up_to(8))
    scene()
  })
}

fn set_up_resident(name: Str) -> Customer {
  sato = log_in("sato")
  car = 1 + sato.get("/cars").int_at("cars.size")
  (resident, spare) = (move_in(sato, name, car), log_in(name))
  expect register(sato, car + 1, shelf: none, resident: name).status() == 201

  expect sato.patch("/cars/{car}", `{"height_mm":1450}`).status() == 200
  expect resident.put("/cars/{car}/extra_time", extra(30)).status() == 200

  // The second car has to wait while the first is fetched.
  _ = resident.post("/cars/{car}/pickup", `{}`)
  expect resident.post("/cars/{car + 1}/parking", "").status() == 201
  expect resident.delete("/cars/{car + 1}/parking").status() == 200

  // The lift may be busy with a neighbour's car.
  while resident.get("/cars/{car}").text_at("place") != "entrance" { wait(40s) }
  expect resident.post("/cars/{car}/pickup/collected", "").status() == 200
  expect resident.post("/cars/{car}/parking", "").status() == 201

  // An earlier departure rightly takes the lower shelf, which the other resident can see in their
  // own car's movements. So all of the second resident's times are after the first's.
  hour = 6 + car
  for (action, wanted, status) in [("pickup", hour, 201), ("pickup/late", hour + 1, 200)] {
    body = json.object().put("at", "2027-03-02T{wanted.zero_pad(2)}:00:00+09:00").finish()
    expect resident.post("/cars/{car}/{action}", body).status() == status
  }

  routine = json.object()
    .put("times", daily_at(hour).times)
    .put("skip", ["2027-03-03", "2027-03-04"])
    .finish()
  expect resident.put("/cars/{car}/routine", routine).status() == 200
  wait(2m)
  Customer {
    people: [resident],
    leavers: [(spare, spare.new_request("POST", "/logout", ""))],
    staff: [sato],
    staff_only: [
      "/tower", "/schedule", "/lift", "/shelves/*", "POST /cars", "PATCH /cars/:car",
      "DELETE /cars/:car",
    ],
  }
}

test "each route keeps residents apart" {
  set_time_limit(5m)
  access_test.run(with_tower, set_up_resident)
}

test "no sequence of requests breaks a rule" (seed: request_search.Seed) {
  set_time_limit(5m)
  request_search.run(with_tower, seed, set_up_resident)
}
