import time

fn japan(at: Str) -> Time {
  time.parse("{at}+09:00")?.seconds() else panic("that isn't a time")
}

const seven = ClockTime { hour: 7, minute: 0 }

test "the next time is at least 30 minutes away" {
  routine = Routine { times: Week { mon: seven } }
  expect routine.next_time(japan("2027-01-11T06:30:00")) == japan("2027-01-11T07:00:00")
  expect routine.next_time(japan("2027-01-11T06:30:01")) == japan("2027-01-18T07:00:00")
}

test "the next time is at most 366 days away" {
  now = japan("2027-01-08T07:00:00")
  routine = Routine { times: Week { sun: seven }, skip: List.filled_by(366, i => day_of(now) + i) }
  expect routine.next_time(now) == japan("2028-01-09T07:00:00")
  expect routine.next_time(now - 1) is none
}

test "days off are put in order, and kept until they're over" {
  routine = Routine { times: Week { mon: seven }, skip: [9, 0, -4, 9, 1] }
  expect routine.tidied(japan("1970-01-01T23:59:59")).skip == [0, 1, 9]
  expect routine.tidied(japan("1970-01-02T00:00:00")).skip == [1, 9]
}

type DayOfMonth = Int where 1 <= it <= 15
type SecondOfWeek = Int where 0 <= it < 604_800

test "the next time is the one that's found by watching a clock and a calendar" (
  times: Week,
  days_off: List<DayOfMonth>,
  elapsed: SecondOfWeek,
) {
  dates = days_off.map(day => time.Date { year: 2027, month: 1, day })
  routine = Routine { times, skip: dates.map(date => Int(date.day_number())) }
  clocks = [times.mon, times.tue, times.wed, times.thu, times.fri, times.sat, times.sun]
  now = japan("2027-01-01T00:00:00") + elapsed
  var at = (now + 1_800).round_up(60)
  loop {
    local = Moment.from_seconds(at) + 9h
    (date, shown) = (time.date(local), time.time_of_day(local))
    is_due = clocks[date.weekday() - 1] == ClockTime { hour: shown.hour, minute: shown.minute }
      and not dates.has(date)
    expect routine.gives(at) == is_due
    if is_due { break }
    at += 60
  }

  expect routine.next_time(now) == at
}
