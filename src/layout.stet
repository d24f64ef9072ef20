// The tower's shelves.
import json { Json }
import server/store
import ./lift { Elevation }
import ./refusal { Refusal }

// A real tower has a few dozen for each lift.
pub const max_shelves = 200

pub type ShelfNumber = Int where 1 <= it <= 9_999

// A car's height, in millimetres.
pub type Height = Int where 1 <= it <= 10_000

pub data Shelf { elevation_mm: Elevation, max_height_mm: Height }
pub Shelf is Json

pub type Layout { pub readonly shelves: Map<ShelfNumber, Shelf> = Map() }

pub Layout is store.Row
pub Layout is Equal

pub fn Layout.new() -> Layout { Layout {} }

pub fn Layout.set_shelf(edit self, number: ShelfNumber, shelf: Shelf) {
  if not @shelves.has(number) and @shelves.size >= max_shelves { fail Refusal.too_many_shelves }
  @shelves[number] = shelf
}

pub fn Layout.remove_shelf(edit self, number: ShelfNumber) {
  if @shelves.swap_remove(number) is none { fail Refusal.no_such_shelf }
}
