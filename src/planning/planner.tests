// Corners that a Tower seldom reaches, since it can usually choose another strategy's plan.
import ../audit
import ../lift { Lift }
import ../samples { sample_lift, sample_tower, sedan }

fn asked(car: CarNumber, at: Time) -> Pickup { Pickup { car, wanted: at, promised: at } }

fn plan_from_midnight(layout: Layout, lift: Lift, work: Work, strategy: Strategy) -> Plan {
  planned = plan(layout, Timetable(lift), 0, work, strategy) else panic("its shelves are usable")
  expect audit.is_possible(layout, planned.timetable.movements)
  planned
}

test "a pickup doesn't wait for the hour at which its car was going to be lowered" {
  work = Work { pickups: [asked(1, 600)], chores: [:lower(1, 1, start: 86_400)] }
  layout = sample_tower(2, cars_on: [2]).layout
  expect plan_from_midnight(layout, sample_lift, work, :as_before).pickups == work.pickups
}

test "a car isn't handed over while the plan still has to lower it" {
  var layout = copy sample_tower(2, cars_on: [2]).layout
  expect layout.apply(:fetch(1, 2))
  work = Work { pickups: [asked(1, 200)], chores: [:lower(1, 1, start: 86_400)] }
  planned = plan_from_midnight(layout, sample_lift, work, :as_before)
  expect planned.timetable.movements[0].action == :put_back(1, 2)
}

test "with a very slow lift, a period isn't quiet if the next fetch needs all of it" {
  slow = Lift { ..sample_lift, transfer_seconds: 700 }
  work = Work { pickups: [asked(1, 2_100)], chores: [] }
  layout = sample_tower(2, cars_on: [2]).layout
  expect plan_from_midnight(layout, slow, work, :lower_all).pickups == work.pickups
}

test "work that doesn't fit the layout has no plan" {
  var layout = copy sample_tower(3, cars_on: [3]).layout
  layout.add_car(2, sedan, none)
  work = each(
    Work { pickups: [asked(2, 600)], chores: [] },
    Work { pickups: [asked(9, 600)], chores: [] },
    Work { pickups: [], chores: [:park(9, 1)] },
  )

  expect plan(layout, Timetable(sample_lift), 0, work, each(Strategy.all)) is none
}
