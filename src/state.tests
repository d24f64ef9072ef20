// These tests break each rule in `State.rules` on purpose. The routes never do, so nothing else
// would notice if a rule were weakened or removed.
import ./lift { Lift }
import ./samples { sample_lift, sample_shelf }

// Returns whether the rules let a resident make this edit.
fn resident_may(make_edit: fn(edit State)) -> Bool {
  before = State { tower: Tower(sample_lift) }
  var after = copy before, tx = saved_state.fake_tx("ann", Moment.epoch())
  make_edit(edit after)
  saved_state.run_rules(before, after, edit tx)
  tx.broken_rule is none
}

test "only the attendant changes the tower" {
  expect resident_may(_ => {})
  expect not resident_may(state => state.tower = none)
  expect not resident_may(state => state.tower = Tower(Lift { ..sample_lift, transfer_seconds: 1 }))
  expect not resident_may(state => {
    _ = state.change_tower(tower => tower.set_shelf(9, sample_shelf(9)))
  })
}
