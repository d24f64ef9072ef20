import ./samples { sample_shelf }

test "a full tower takes no more shelves, though one can still be changed" {
  var layout = Layout()
  for number in 1..=200 { layout.set_shelf(number, sample_shelf(1)) }
  expect layout.set_shelf(201, sample_shelf(1)) fails :too_many_shelves
  layout.set_shelf(200, sample_shelf(2))
  expect layout.shelves.get(200) == sample_shelf(2)
}
