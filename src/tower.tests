import ./samples { sample_shelf, sample_tower, sedan }

const minivan = 2_000

test "nothing may take the last shelf that a car that's out would fit" {
  var tower = sample_tower(2, cars_on: [2])
  expect tower.add_car(2, minivan, none) fails :no_room
  tower.set_shelf(3, sample_shelf(3, minivan))
  tower.add_car(2, minivan, none)

  expect tower.add_car(3, sedan, 3) fails :no_room
  expect tower.set_shelf(3, sample_shelf(3)) fails :no_room
  expect tower.remove_shelf(3) fails :no_room
  tower.add_car(3, sedan, none)
  expect tower.add_car(4, sedan, none) fails :no_room
}
