// The movements that the lift has yet to begin. Code elsewhere says what the lift should do, and
// this module adds the empty journeys and works out the times.
import server/store
import ./layout { Layout }
import ./lift { Elevation, ExtraSeconds, Lift, travel_seconds }
import ./movement { Action, Movement, Time, shelvings }

pub type Timetable {
  pub readonly lift: Lift,

  // Where and when the lift is free, before the first of the movements.
  pub readonly first_stop: Elevation = 0,
  pub readonly free_from: Time = 0,
  pub readonly movements: List<Movement> = [],
}
  // The lift does one thing at a time, and sets off from where it stopped.
  claim if @movements.size > 0 {
    @movements[0].from == @first_stop and @movements[0].start >= @free_from
  }
  claim every i in 1..@movements.size {
    @movements[i].from == @movements[i - 1].to and @movements[i].start >= @movements[i - 1].end
  }
  // Each movement has the time that it takes.
  claim every step in @movements {
    step.end - step.start >= step.action.seconds(@lift, step.from, step.to)
  }
  // No movement is faster than the lift, whether it's loaded or empty.
  claim every step in @movements {
    (step.end - step.start) * top_speed(@lift, step.action) >= (step.to - step.from).abs()
  }

pub Timetable is store.Row
pub Timetable is Equal

// Whether this sets off from the same place as the other, and no sooner.
pub spec fn Timetable.begins_like(self, other: Timetable) -> Bool {
  @first_stop == other.first_stop and @free_from >= other.free_from
}

pub spec fn Timetable.allows_extra_time(self, layout: Layout) -> Bool {
  every step in @movements {
    if step.action is :hand_over(number) and layout.cars.get(number) is some(car) {
      step.end - step.start >= @lift.boarding_seconds + car.extra_seconds
    }
  }
}

fn top_speed(lift: Lift, action: Action) -> Int {
  if action is :empty { lift.empty_mm_per_second } else { lift.loaded_mm_per_second }
}

// The lift starts at the entrance.
pub fn Timetable.new(lift: Lift) -> Timetable { Timetable { lift } }

// An empty timetable that begins where and when this one does.
pub fn Timetable.cleared(self, lift: Lift) -> Timetable {
  Timetable { lift, first_stop: @first_stop, free_from: @free_from }
}

fn Timetable.last_stop(self) -> Elevation { @movements.last()?.to else @first_stop }

pub fn Timetable.free_at(self) -> Time { @movements.last()?.end else @free_from }

// When the first movement was to end, if it's a handover that should be over by now.
pub fn Timetable.overdue_since(self, now: Time) -> Time? {
  first = try @movements.first()
  if first.action is :hand_over(_) and first.end < now { first.end } else { none }
}

// How long the lift stands idle between the movements that start by this time.
pub fn Timetable.idle_seconds(self, until: Time) -> Int {
  claim 0 <= result <= until

  var idle = 0
  for i in 1..@movements.size {
    invariant 0 <= idle <= until and (idle == 0 or idle <= @movements[i - 1].start)

    if @movements[i].start > until { break }
    idle += @movements[i].start - @movements[i - 1].end
  }

  idle
}

// The earliest that the lift can be there, after all its movements.
pub fn Timetable.arrival_at(self, elevation: Elevation) -> Int {
  @free_at() + travel_seconds(@last_stop(), elevation, @lift.empty_mm_per_second)
}

// Adds a movement, which starts as soon as it can from `not_before` on. The lift sets off for it at
// the last moment, so that until then it's free for something else.
pub fn Timetable.add(
  edit self,
  action: Action,
  from: Elevation,
  to: Elevation,
  not_before: Int,
  extra_seconds: ExtraSeconds = 0,
) {
  claim shelvings(@movements) == shelvings(old @movements) + action.shelving()

  start = Time.of(max(not_before, @arrival_at(from))) else past_the_year_9999()
  end = Time.of(start + action.seconds(@lift, from, to) + extra_seconds) else past_the_year_9999()
  stop = @last_stop()
  if stop != from {
    leaves = start - travel_seconds(stop, from, @lift.empty_mm_per_second)
    @movements.push(Movement { action: :empty, from: stop, to: from, start: leaves, end: start })
  }

  @movements.push(Movement { action, from, to, start, end })
}

pub fn past_the_year_9999() -> never { panic("the timetable runs past the year 9999") }

// Keeps the lift from anything more until `time`, by drawing out its last movement if it has one.
pub fn Timetable.hold_until(edit self, time: Time) {
  claim shelvings(@movements) == shelvings(old @movements)

  if time <= @free_at() { return }
  if @movements.is_empty() { @free_from = time } else { @movements[@movements.size - 1].end = time }
}

// Takes off the first movement, which the lift has begun. It can't be changed from now on.
pub fn Timetable.begin_first(edit self) {
  require not @movements.is_empty()
  claim shelvings(old @movements) == (old @movements)[0].action.shelving() + shelvings(@movements)

  first = @movements.remove(0)
  @first_stop = first.to
  @free_from = first.end
}
