// These tests break each of the store's rules on purpose. The routes never do, so nothing else
// would notice if a rule were weakened or removed.
import ./layout { Correction }
import ./lift { Lift }
import ./samples {
  daily_at, full_tower, sample_lift, sample_shelf, sample_tower, sedan, seven, tower_with_a_queue,
}
import ./tower { spoiled, tower_with_a_raised_car }

// Returns the first rule that's broken if Ann makes this change, with this role. Each car is hers,
// but for car 2, which is Bob's. Sato has an attendant's account. `also` can change any of that.
fn rule_broken_by(
  before: Tower?,
  after: Tower?,
  role: Int = attendant_role,
  also: fn(edit State, edit Tx) = nothing_else,
) -> Text? {
  var tx = saved_state.fake_tx("ann", Moment.from_seconds(before?.now else 0), role)
  sato = members.add_account(edit tx, "sato", members.no_password(), database)
  members.set_role(edit tx, sato.id, attendant_role, members.allowed_by_app(), database)

  var changed = state_with(after)
  also(edit changed, edit tx)
  saved_state.run_rules(state_with(before), changed, edit tx)
  tx.broken_rule.map(broken => "{broken.text()}")
}

fn nothing_else(edit _state: State, edit _tx: Tx) {}

fn state_with(tower: Tower?) -> State {
  var state = State { tower }
  for car in tower?.layout.cars.keys() else [] {
    state.owners.insert(car, if car == 2 { "bob" } else { "ann" })
  }

  state
}

fn Tower.changed(self, change: fn(edit Tower) fails Refusal) -> Tower {
  var tower = copy self
  change(edit tower)
  tower
}

// Cars 1 and 2 are booked, and car 2 is promised later than it was wanted. Car 3 is on its shelf,
// and car 4 is out. Car 1 is on its way down.
fn busy_tower() -> Tower {
  var tower = sample_tower(6, cars_on: [1, 2, 3])
  tower.add_car(4, sedan, none)
  tower.book(1, seven)
  tower.book(2, seven + 1)
  tower = spoiled(tower, :moved_promise(2, by: 100))
  tower.advance(seven - 5)
  tower
}

// The records

test "the tower is never removed" {
  expect rule_broken_by(sample_tower(3, cars_on: [3]), none) == "the tower is never removed"
}

test "each registered car has an owner, and no other does" {
  tower = sample_tower(3, cars_on: [3])
  rule = "each registered car has an owner, and no other does"
  expect rule_broken_by(tower, tower, also: (state, _) => state.owners.insert(2, "bob")) == rule
  expect rule_broken_by(tower, tower, also: (state, _) => state.owners.remove(1)) == rule
}

test "the store refuses a routine for a neighbour's car, or for one that isn't registered" {
  before = sample_tower(2, cars_on: [1, 2])
  (car, rule): (CarNumber, Text?) = each(
    (1, none),
    (2, some("a resident acts only for their own car")),
    (3, some("only a registered car has a routine")),
  )

  after = spoiled(before, :routine_for(car))
  expect rule_broken_by(before, after, role: 0) == rule
}

// The timetable

test "the store refuses movements that are impossible, overdue, or miss a promise" {
  var tower = sample_tower(1, cars_on: [1])
  tower.book(1, seven)
  expect rule_broken_by(none, tower) is none
  expect rule_broken_by(none, spoiled(tower, :no_pickups)) == "the movements keep every promise"
  expect rule_broken_by(none, spoiled(tower, :layout(sample_tower(2, cars_on: [2]).layout)))
    == "the lift can make its movements, and there's a shelf for every car"
  expect rule_broken_by(none, spoiled(tower, :clock(seven)))
    == "no movement is planned for the past"
}

test "the store accepts the first change after a saved timetable has gone bad" {
  bad = spoiled(tower_with_a_queue(), :no_timetable)
  expect rule_broken_by(bad, bad, role: 0) is none
  after = bad.changed(tower => {
    tower.advance(0)
    tower.cancel(1)
  })

  expect rule_broken_by(bad, after, role: 0) is none
}

test "the store refuses a change to the movement under way, or to the clock" {
  before = busy_tower()
  after =
    each(spoiled(before, :nothing_under_way), before.changed(tower => tower.advance(seven - 4)))

  expect rule_broken_by(before, after) == "only time passing moves the lift"
}

test "the store refuses a lowering that doesn't take its car down" {
  var before = sample_tower(3, cars_on: [2])
  before.set_shelf(4, sample_shelf(2))
  (shelf, level) = each((1, 1), (4, 2), (3, 3))
  expect rule_broken_by(before, spoiled(before, :extra_movement(:lower(1, 2, shelf), 2, level)))
    == if level == 1 { none } else { some("a lowering takes its car down") }
}

test "a promise that an older version kept by raising a car still stands" {
  saved = tower_with_a_raised_car()
  var tower = copy saved
  tower.advance(0)
  tower.set_extra_time(2, 60)
  expect tower.pickups == saved.pickups and rule_broken_by(saved, tower) is none
  tower.cancel(2)
  expect tower.movements().all(step => step.action is not :lower(_, _, _))
}

// The promises

// Changes that give no excuse for touching car 2's promise.
type Errand = book | park | add_car | add_shelf | faster_lift

fn Tower.run(edit self, errand: Errand) {
  match errand {
    :book => @book(3, 2 * seven)
    :park => @park(4)
    :add_car => @add_car(5, sedan, none)
    :add_shelf => @set_shelf(7, sample_shelf(7))
    :faster_lift => @set_lift(Lift { ..sample_lift, transfer_seconds: 9 })
  }
}

test "the store refuses a change that moves or drops someone else's promise" {
  (before, errand) = (busy_tower(), each(Errand.all))
  fair = before.changed(tower => tower.run(errand))
  expect rule_broken_by(before, fair) is none
  expect rule_broken_by(before, spoiled(fair, :moved_promise(2, by: 1)))
    == "a promise moves later only with cause"
  expect rule_broken_by(before, spoiled(fair, :moved_promise(2, by: -1)))
    == "no promise moves earlier"
  expect rule_broken_by(before, fair.changed(tower => tower.cancel(2))) == "a change does one thing"
}

test "the store refuses to move a routine pickup's promise, as it does any other" {
  var before = full_tower()
  before.set_routine(1, daily_at(7))
  before = spoiled(before, :moved_promise(1, by: 100))
  (by, rule) = each((-1, "no promise moves earlier"), (1, "a promise moves later only with cause"))
  expect rule_broken_by(before, spoiled(before, :moved_promise(1, by))) == rule
}

test "the store lets a late driver delay another only once their car has left its shelf" {
  var before = sample_tower(2, cars_on: [1, 2])
  for car in [1, 2] { before.book(car, seven) }
  has_left = each(false, true)
  before.advance(if has_left { seven - 13 } else { seven - 14 })
  after = before.changed(tower => {
    if each(true, false) { tower.cancel(1) } else { tower.report_late(1, 2 * seven) }
  })

  expect rule_broken_by(before, spoiled(after, :moved_promise(2, by: 1)))
    == if has_left { none } else { some("a promise moves later only with cause") }
}

// Who may do what

test "the last attendant stays, but residents are served if there's none already" {
  role = each(0, attendant_role)
  broken = rule_broken_by(none, none, role, also: (_, tx) => {
    sato = tx.members.by_name("sato")?.id else panic("Sato has an account")
    match each("remove", "disable", "demote") {
      "remove" => members.remove_account(edit tx, sato, members.allowed_by_app(), database)
      "disable" => members.disable(edit tx, sato, members.allowed_by_app(), database)
      else => members.set_role(edit tx, sato, 0, members.allowed_by_app(), database)
    }
  })

  expect broken == if role == 0 { none } else { some("the last attendant stays") }
}

test "only the attendant changes the tower" {
  (before, role) = (sample_tower(3, cars_on: [3]), each(0, attendant_role))
  rule: Text? = if role == 0 { "only the attendant changes the tower" } else { none }
  faster = Lift { ..sample_lift, transfer_seconds: 1 }
  expect rule_broken_by(before, before, role) is none
  expect rule_broken_by(before, before.changed(tower => tower.set_lift(faster)), role) == rule
  expect rule_broken_by(before, before.changed(tower => tower.remove_shelf(1)), role) == rule
  expect rule_broken_by(before, before, role, (state, _) => state.owners.put(1, "bob")) == rule
}

test "the store lets only the attendant correct a car, and only then lets a promise move" {
  before = busy_tower()
  correction = each(Correction { height_mm: sedan - 1 }, Correction { place: :shelf(5) })
  after = before.changed(tower => tower.correct_car(3, correction))
  expect rule_broken_by(before, after, role: 0) == "only the attendant corrects a car"
  expect rule_broken_by(before, spoiled(after, :moved_promise(2, by: 1))) is none

  away = before.changed(tower => tower.correct_car(3, Correction { place: :away }))
  expect rule_broken_by(before, spoiled(away, :moved_promise(2, by: 1)))
    == "a promise moves later only with cause"
}

test "the store lets a resident book, cancel and park only their own car" {
  var idle = sample_tower(2, cars_on: [])
  for car in [1, 2] { idle.add_car(car, sedan, none) }
  car = each(1, 2)
  waiting = idle.changed(tower => tower.park(car))
  booked = waiting.changed(tower => tower.book(car, seven))
  late = booked.changed(tower => tower.report_late(car, 2 * seven))
  (before, after, rule) = each(
    (waiting, booked, "a resident books only their own car"),
    (booked, late, "a resident books only their own car"),
    (booked, waiting, "a resident books only their own car"),
    (idle, waiting, "a resident acts only for their own car"),
    (waiting, idle, "a resident acts only for their own car"),
  )

  expect rule_broken_by(before, after, role: attendant_role) is none
  expect rule_broken_by(before, after, role: 0) == if car == 1 { none } else { some(rule) }
}

test "the store lets a resident set the extra time of only their own car" {
  (before, car) = (sample_tower(2, cars_on: [1, 2]), each(1, 2))
  after = before.changed(tower => tower.set_extra_time(car, 120))
  expect rule_broken_by(before, after, role: attendant_role) is none
  expect rule_broken_by(before, after, role: 0)
    == if car == 1 { none } else { some("a resident sets only their own extra time") }
}

test "the store lets a resident say that they left while an overdue neighbour holds the lift" {
  var before = full_tower()
  for car in 1..=3 { before.book(car, seven) }
  before.advance(seven + 600)
  after = before.changed(tower => if each(true, false) { tower.park(1) } else { tower.collect(1) })
  expect rule_broken_by(before, after, role: 0) is none
}
