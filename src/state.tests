// These tests break each rule in `State.rules` on purpose. The routes never do, so nothing else
// would notice if a rule were weakened or removed.
import ./lift { Lift }
import ./samples { sample_lift, sample_shelf, sample_tower, sample_tx, sedan }

// Returns the rule that this edit breaks, starting from a tower in which Ann has car 1.
fn broken_rule(role: Int, make_edit: fn(edit State)) -> Text? {
  var before = State { tower: sample_tower(3, cars_on: [3]) }
  before.owners.insert(1, "ann")
  var after = copy before, tx = sample_tx(Moment.epoch(), role)
  make_edit(edit after)
  saved_state.run_rules(before, after, edit tx)
  tx.broken_rule.map(broken => "{broken.text()}")
}

fn change(edit state: State, make_edit: fn(edit Tower) fails Refusal) {
  _ = state.change_tower(Moment.epoch(), make_edit)
}

test "only the attendant changes the tower" {
  role = each(0, attendant_role)
  rule: Text? = if role == 0 { "only the attendant changes the tower" } else { none }
  faster = Lift { ..sample_lift, transfer_seconds: 1 }
  expect broken_rule(role, _ => {}) is none
  expect broken_rule(role, state => change(edit state, tower => tower.set_lift(faster))) == rule
  expect broken_rule(role, state => change(edit state, tower => tower.remove_shelf(1))) == rule
  expect broken_rule(role, state => state.owners.put(1, "bo")) == rule
}

test "the tower is never removed" {
  expect broken_rule(attendant_role, state => state.tower = none) == "the tower is never removed"
}

test "each registered car has an owner, and no other does" {
  rule = "each registered car has an owner, and no other does"
  expect broken_rule(attendant_role, state => state.owners.insert(2, "bo")) == rule
  expect broken_rule(attendant_role, state => state.owners.remove(1)) == rule
}

test "the last attendant stays, but residents are served if there's none already" {
  role = each(0, attendant_role)
  var tx = sample_tx(Moment.epoch(), role)
  sato = tx.members.by_name("sato")?.id else panic("Sato has an account")
  match each("remove", "disable", "demote") {
    "remove" => members.remove_account(edit tx, sato, members.allowed_by_app(), database)
    "disable" => members.disable(edit tx, sato, members.allowed_by_app(), database)
    else => members.set_role(edit tx, sato, 0, members.allowed_by_app(), database)
  }

  saved_state.run_rules(State {}, State {}, edit tx)
  rule: Text? = if role == 0 { none } else { "the last attendant stays" }
  expect tx.broken_rule.map(broken => "{broken.text()}") == rule
}
