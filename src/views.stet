// What clients are sent. These have their own types, so that a stored field is never sent by
// accident.
import json { Json }
import ./layout { ShelfNumber }
import ./lift { Lift }
import ./tower { Tower }

data ShelfView { number: ShelfNumber, elevation_mm: Int, max_height_mm: Int }

pub data TowerView { lift: Lift, shelves: List<ShelfView> }
pub TowerView is Json

pub fn of_tower(tower: Tower) -> TowerView {
  shelves = tower.layout.shelves.map((number, shelf) => ShelfView {
    number,
    elevation_mm: shelf.elevation_mm,
    max_height_mm: shelf.max_height_mm,
  })

  TowerView { lift: tower.lift, shelves: shelves.sorted_by(shelf => shelf.number) }
}
