import ../samples { sample_shelf, sample_tower, sedan }

// Shelves 1 and 2 are vacant. Cars 1 and 2 are on shelves 3 and 4, and car 3 is out.
fn start() -> Layout {
  var layout = copy sample_tower(4, cars_on: [3, 4]).layout
  layout.add_car(3, sedan, none)
  layout
}

test "chores that still fit are left as they are" {
  chores: List<Chore> = [:lower(1, 2, 60), :park(3, 1), :lower(2, 3, 90)]
  expect reshelve(start(), chores) == chores
}

test "a lowering whose shelf is taken gets the lowest that no later lowering has" {
  expect reshelve(start(), [:lower(2, 3, 60)]) == [:lower(2, 1, 60)]
  expect reshelve(start(), [:lower(2, 3, 60), :lower(1, 1, 90)])
    == [:lower(2, 2, 60), :lower(1, 1, 90)]
}

test "a lowering that can't go down is dropped" {
  var layout = copy sample_tower(2, cars_on: [1]).layout
  layout.set_shelf(3, sample_shelf(1))
  expect reshelve(layout, [:lower(1, each(2, 3), 60)]).is_empty()
}

test "a car whose shelf is taken waits for the lowerings that need the others, if it can" {
  chores: List<Chore> = [:park(3, 4), :lower(1, 1, 60), :lower(2, 2, 90)]
  expect reshelve(start(), chores) == [:lower(1, 1, 60), :park(3, 3), :lower(2, 2, 90)]
  expect reshelve(start(), chores, cannot_wait: 3)
    == [:park(3, 2), :lower(1, 1, 60), :lower(2, 3, 90)]
}
