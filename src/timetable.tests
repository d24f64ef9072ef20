import ./samples { sample_lift }

fn spans(timetable: Timetable) -> List<(Int, Int)> {
  timetable.movements.map(step => (Int(step.start), Int(step.end)))
}

test "each action takes its journey, its transfers and its driver's time" {
  expect Action.empty.seconds(sample_lift, 0, 20_000) == 20
  expect Action.fetch(1, 10).seconds(sample_lift, 20_000, 0) == 50
  expect Action.hand_over(1).seconds(sample_lift, 0, 0) == 60
  expect Action.put_back(1, 10).seconds(sample_lift, 0, 20_000) == 50
  expect Action.park(1, 10).seconds(sample_lift, 0, 20_000) == 110
  expect Action.lower(1, 10, 1).seconds(sample_lift, 20_000, 2_000) == 56
}

test "the lift makes an empty journey just before it's needed, and only if it's elsewhere" {
  var timetable = Timetable(sample_lift)
  timetable.add(:fetch(1, 10), 20_000, 0, not_before: 100)
  timetable.add(:hand_over(1), 0, 0, not_before: 0)
  timetable.add(:fetch(2, 1), 2_000, 0, not_before: 0)
  expect spans(timetable) == [(80, 100), (100, 150), (150, 210), (210, 212), (212, 226)]
  expect timetable.movements[0].action is :empty and timetable.movements[3].action is :empty
}

test "a new timetable has to wait for the movement that has begun, and starts where it ends" {
  var timetable = Timetable(sample_lift)
  timetable.add(:fetch(1, 10), 20_000, 0, not_before: 100)
  timetable.begin_first()
  expect timetable.cleared(sample_lift).arrival_at(0) == 120
}

test "holding the lift delays what's added afterward" {
  var timetable = Timetable(sample_lift)
  timetable.hold_until(10)
  timetable.add(:hand_over(1), 0, 0, not_before: 0)
  timetable.hold_until(20)
  expect spans(timetable) == [(10, 70)]
  timetable.hold_until(90)
  expect spans(timetable) == [(10, 90)]
}
