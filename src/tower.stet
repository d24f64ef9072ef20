// The parking tower, and everything that can happen to it. Nothing here uses a port.
import server/store
import ./layout { CarNumber, Height, Layout, Shelf, ShelfNumber }
import ./lift { Lift }
import ./refusal { Refusal }

pub type Tower { pub readonly lift: Lift, pub readonly layout: Layout }

pub Tower is store.Row

pub fn Tower.new(lift: Lift) -> Tower { Tower { lift, layout: Layout() } }

pub fn Tower.set_lift(edit self, lift: Lift) { @lift = lift }

pub fn Tower.set_shelf(edit self, number: ShelfNumber, shelf: Shelf) {
  @change_layout(layout => layout.set_shelf(number, shelf))
}

pub fn Tower.remove_shelf(edit self, number: ShelfNumber) {
  @change_layout(layout => layout.remove_shelf(number))
}

pub fn Tower.add_car(edit self, car: CarNumber, height: Height, shelf: ShelfNumber?) {
  @change_layout(layout => layout.add_car(car, height, shelf))
}

pub fn Tower.remove_car(edit self, car: CarNumber) { @layout.remove_car(car) }

fn Tower.change_layout(edit self, change: fn(edit Layout) fails Refusal) {
  var layout = copy @layout
  change(edit layout)
  if not layout.has_room_for_all() { fail Refusal.no_room }
  @layout = layout
}
