// Residents and attendants delete their accounts.
import tasks
import server/scenarios { TestClient, day, kill, start, wait }
import ./helpers {
  ann_and_bob, book, build_tower, log_in, move_in, refusal_in, sign_up, with_server,
}

with scenarios

test "a car stays in the attendant's care after its resident deletes their account" {
  with_server(() => {
    sato = build_tower([1])
    ann = move_in(sato, "ann", 1)
    expect sato.get("/cars").text_at("cars.0.resident") == "ann"
    expect ann.delete("/me").status() == 204
    expect sign_up("ann").get("/cars/1").status() == 404
    expect not sato.get("/cars/1").contains("resident")
    expect sato.post("/cars/1/pickup", `{}`).status() == 201
  })
}

test "an old session needs the password to delete the account" {
  with_server(() => {
    ann = sign_up("ann")
    wait(day)
    expect ann.delete("/me").status() == 403
    expect ann.call("DELETE", "/me", `{"password":"ann password"}`).status() == 204
  })
}

test "the only attendant can't delete their account, though a resident can" {
  with_server(() => {
    (sato, ann, _) = ann_and_bob([1, 2, 20])
    book(ann, [7], "07:00:00")
    expect refusal_in(sato.delete("/me")) == "409 last_attendant"
    expect sato.get("/tower").status() == 200
    expect ann.delete("/me").status() == 204

    kill()
    start([])
    expect log_in("sato").get("/tower").status() == 200
  })
}

fn appoint(name: Str) -> TestClient {
  kill()
  start(["ATTENDANT_NAME={name}", "ATTENDANT_PASSWORD={name} password"])
  log_in(name)
}

test "an attendant may leave once they've handed over to another" {
  with_server(() => {
    (sato, ito) = (log_in("sato"), appoint("ito"))
    expect sato.delete("/me").status() == 204
    expect refusal_in(ito.delete("/me")) == "409 last_attendant"
  })
}

test "naming a resident as the attendant hands nothing over" {
  with_server(() => {
    (sato, _) = (log_in("sato"), sign_up("ann"))
    expect appoint("ann").get("/tower").status() == 403
    expect refusal_in(sato.delete("/me")) == "409 last_attendant"
  })
}

test "if everyone deletes their account at once, just one attendant is left" {
  set_time_limit(120s)
  with_server(() => {
    var people: List<TestClient> = [build_tower([]), sign_up("ann")]
    for name in ["ito", "kato"].first_items(each(0..=2)) { people.push(appoint(name)) }
    replies = simulate(only: [], () => tasks.map_index(people.size, i => people[i].delete("/me")))
    expect people.count(person => person.get("/tower").status() == 200) == 1
    expect replies.count(reply => reply.status() == 204) == people.size - 1
    expect replies.count(reply => reply.status() == 409) == 1
  })
}
