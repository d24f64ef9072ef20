// The times at which a commuter wants their car each week.
import json { Json }
import ./calendar { ClockTime, Day, day_of }
import ./movement { Time }

const min_notice_seconds = 30 * 60

// How far ahead a pickup may be booked, or a day skipped.
pub const max_notice_days = 366

pub data Week {
  mon: ClockTime? = none,
  tue: ClockTime? = none,
  wed: ClockTime? = none,
  thu: ClockTime? = none,
  fri: ClockTime? = none,
  sat: ClockTime? = none,
  sun: ClockTime? = none,
} where [mon, tue, wed, thu, fri, sat, sun].any(clock => clock is not none), "must have a day"

pub Week is Json { null_is_none = false }

fn Week.on(self, day: Day) -> ClockTime? {
  [@thu, @fri, @sat, @sun, @mon, @tue, @wed][day.floor_mod(7)]  // 1970 began on a Thursday.
}

pub data Routine { times: Week, skip: List<Day> = [] }

fn Routine.time_on(self, day: Day) -> Int? {
  if @skip.has(day) { none } else { @times.on(day)?.on(day) }
}

// Whether this is one of its times, on a day that isn't skipped.
pub fn Routine.gives(self, at: Time) -> Bool {
  // This is worked out afresh, from Japan's first Monday of 1970.
  spec local = at + 9 * 3_600
  spec since_monday = (local - 4 * 86_400).floor_mod(7 * 86_400)
  spec week = [@times.mon, @times.tue, @times.wed, @times.thu, @times.fri, @times.sat, @times.sun]
  claim result
    == (not @skip.has(local / 86_400)
      and week[since_monday / 86_400] is some(clock)
      and local % 86_400 == 3_600 * clock.hour + 60 * clock.minute)

  @time_on(day_of(at)) == at
}

pub fn Routine.next_time(self, now: Time) -> Time? {
  claim if result is some(at) { @gives(at) and 1_800 <= at - now <= 366 * 86_400 }
  claim every at: Time {
    if @gives(at) and 1_800 <= at - now <= 366 * 86_400 { result is some(next) and next <= at }
  }

  (first, last) = (now + min_notice_seconds, now + max_notice_days * 86_400)
  for day in day_of(first)..day_of(last) + 1 {
    if @time_on(day) is some(at) and first <= at <= last { return Time.of(at) }
  }

  none
}

// Whether a pickup that an earlier routine booked still suits this one.
pub fn Routine.keeps(self, wanted: Time, now: Time) -> Bool {
  @gives(wanted) and not (@next_time(now) is some(next) and next < wanted)
}

pub fn Routine.skipping(self, day: Day) -> Routine { Routine { ..self, skip: @skip + [day] } }

// The same routine, with its days off in order, and none repeated or past.
pub fn Routine.tidied(self, now: Time) -> Routine {
  claim result.times == @times
  claim every day: Day {
    result.skip.has(day) == (@skip.has(day) and day >= day_of(now))
  }

  var skip = @skip.filter(day => day >= day_of(now)).sorted()
  skip.dedup()
  Routine { ..self, skip }
}

pub proof fn keeps_what_it_books(routine: Routine, now: Time) {
  claim if routine.tidied(now).next_time(now) is some(at) { routine.keeps(at, now) }
}
