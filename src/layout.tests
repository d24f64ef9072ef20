import ./samples { sample_shelf, sedan }

test "a full tower takes no more shelves, though one can still be changed" {
  var layout = Layout()
  for number in 1..=200 { layout.set_shelf(number, sample_shelf(1)) }
  expect layout.set_shelf(201, sample_shelf(1)) fails :too_many_shelves
  layout.set_shelf(200, sample_shelf(2))
  expect layout.shelves.get(200) == sample_shelf(2)
}

test "a car is recorded only on a vacant shelf that fits it" {
  var layout = Layout()
  layout.set_shelf(1, sample_shelf(1))
  expect layout.add_car(1, sedan, 2) fails :no_such_shelf
  expect layout.add_car(1, sedan + 1, 1) fails :too_tall
  layout.add_car(1, sedan, 1)
  expect layout.add_car(1, sedan, none) fails :number_taken
  expect layout.add_car(2, sedan, 1) fails :shelf_taken
}

test "a shelf can't be changed or removed with a car on it" {
  var layout = Layout()
  layout.set_shelf(1, sample_shelf(1))
  layout.add_car(1, sedan, 1)
  layout.set_shelf(1, sample_shelf(1))
  expect layout.set_shelf(1, sample_shelf(2)) fails :shelf_taken
  expect layout.remove_shelf(1) fails :shelf_taken
  layout.remove_car(1)
  layout.remove_shelf(1)
}

type SmallHeight = Int where 1 <= it <= 3

test "there's room if, at every height, enough shelves are that tall" (
  limits: List<SmallHeight>,
  heights: List<SmallHeight>,
) {
  var shelves = Map<ShelfNumber, Shelf>()
  for i, limit in limits { shelves[i + 1] = sample_shelf(1, limit) }
  var layout = Layout { shelves }
  for i, height in heights { layout.add_car(i + 1, height, none) }
  expect layout.has_room_for_all()
    == [1, 2, 3].all(least => heights.count(h => h >= least) <= limits.count(h => h >= least))
}
