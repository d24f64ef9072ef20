// The parking tower, and everything that can happen to it. Nothing here uses a port.
import server/store
import ./lift { Lift }

pub type Tower { pub readonly lift: Lift }

pub Tower is store.Row

pub fn Tower.new(lift: Lift) -> Tower { Tower { lift } }

pub fn Tower.set_lift(edit self, lift: Lift) { @lift = lift }
