// The parking tower, and everything that can happen to it. Nothing here uses a port.
import server/store
import ./layout { Layout, Shelf, ShelfNumber }
import ./lift { Lift }

pub type Tower { pub readonly lift: Lift, pub readonly layout: Layout }

pub Tower is store.Row

pub fn Tower.new(lift: Lift) -> Tower { Tower { lift, layout: Layout() } }

pub fn Tower.set_lift(edit self, lift: Lift) { @lift = lift }

pub fn Tower.set_shelf(edit self, number: ShelfNumber, shelf: Shelf) {
  @layout.set_shelf(number, shelf)
}

pub fn Tower.remove_shelf(edit self, number: ShelfNumber) { @layout.remove_shelf(number) }
