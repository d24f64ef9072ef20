test "every time of day reads back as it's written" {
  for hour in 0..24 {
    for minute in 0..60 {
      clock = ClockTime { hour, minute }
      expect ClockTime.read("{clock}") == clock
    }
  }
}

test "a time of day has two digits, a colon and two more" {
  text =
    each("", ":", "0700", "7:00", "07:0", "24:00", "07:60", "07:00:00", "+7:00", "-0:00", " 7:00")
  expect ClockTime.read(text) is none
}

test "Japan's day begins at 15:00 UTC" {
  expect day_of(15 * 3_600 - 1) == 0 and day_of(15 * 3_600) == 1
  expect ClockTime { hour: 0, minute: 0 }.on(1) == 15 * 3_600
}
