// What clients are sent. These have their own types, so that a stored field is never sent by
// accident.
import json { Json }
import ./layout { CarNumber, ShelfNumber }
import ./lift { Lift }
import ./tower { Tower }

data ShelfView { number: ShelfNumber, elevation_mm: Int, max_height_mm: Int, car: CarNumber? }

pub data TowerView { lift: Lift, shelves: List<ShelfView> }
pub TowerView is Json

pub fn of_tower(tower: Tower) -> TowerView {
  holders = Map.of_pairs(tower.layout.cars.filter_map((number, car) => (try car.shelf(), number)))
  shelves = tower.layout.shelves.map((number, shelf) => ShelfView {
    number,
    elevation_mm: shelf.elevation_mm,
    max_height_mm: shelf.max_height_mm,
    car: holders.get(number),
  })

  TowerView { lift: tower.timetable.lift, shelves: shelves.sorted_by(shelf => shelf.number) }
}

pub type Whereabouts = away | shelf | entrance

pub data CarView { number: CarNumber, height_mm: Int, place: Whereabouts, shelf: ShelfNumber? }
pub CarView is Json

pub fn of_car(tower: Tower, number: CarNumber) -> CarView {
  car = tower.layout.cars.get(number) else panic("a car that has an owner is registered")
  place: Whereabouts = match car.place {
    :outside => :away
    :shelf(_) => :shelf
    :entrance(_) => :entrance
  }

  CarView { number, height_mm: car.height_mm, place, shelf: car.shelf() }
}
