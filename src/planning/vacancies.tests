import ../movement { Action }
import ../samples { sample_shelf }

// Car 1 is on shelf 5 or outside, and cars 2 and 3 are outside. This tries every mix of heights.
test "a shelf is usable just when the move is possible and leaves room for all" {
  for mix in 0..3.pow(8) {
    heights = List.filled_by(8, i => 1 + mix / 3.pow(i) % 3)
    for from in [5, 0] {
      var layout = Layout()
      for number in 1..=5 {
        layout.set_shelf(number, sample_shelf(number, heights[number - 1]))
      }

      layout.add_car(1, heights[5], ShelfNumber.of(from)) catch :too_tall { continue }
      for car in 2..=3 { layout.add_car(car, heights[4 + car], none) }
      if layout.has_room_for_all() { expect_usable_shelves(layout) }
    }
  }
}

fn expect_usable_shelves(layout: Layout) {
  car = layout.cars.get(1) else panic("there's a car 1")
  possible = layout.shelves.keys().filter(to => {
    action: Action = if car.shelf() is some(from) { :lower(1, from, to) } else { :park(1, to) }
    var after = copy layout
    after.apply(action) and after.has_room_for_all()
  })

  (vacancies, spot) = (Vacancies(layout), car.shelf().map(on => spot_of(layout, on)))
  expect vacancies.usable(car.height_mm, spot).map(to => to.number) == possible
  for to, _ in layout.shelves {
    expect (vacancies.if_usable(to, car.height_mm, spot)?.number == to) == possible.has(to)
  }
}
