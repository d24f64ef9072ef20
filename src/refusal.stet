// Why the tower can't do what it was asked. A case's name is the error code that a client sees.
import error

pub table Refusal  | status: u16 | message: Literal {
  no_lift          | 409         | "the attendant hasn't recorded the lift yet"
  no_such_shelf    | 404         | "the tower has no such shelf"
  too_many_shelves | 409         | "a tower has at most 200 shelves"
  shelf_taken      | 409         | "a car has that shelf"
  too_tall         | 409         | "the car is too tall for that shelf"
  no_such_car      | 404         | "there's no such car"
  number_taken     | 409         | "another car has that number"
  no_room          | 409         | "a car that's out would have no shelf to come home to"
  already_booked   | 409         | "the car has a pickup already"
  not_parked       | 409         | "the car isn't in the tower"
  in_the_past      | 400         | "that time has passed"
  too_far_ahead    | 400         | "a pickup can be booked at most 366 days ahead"
  no_pickup        | 404         | "the car has no pickup"
  not_at_entrance  | 409         | "the car isn't at the entrance"
  on_the_lift      | 409         | "the car is on the lift"
  not_away         | 409         | "the car is in the tower, or waiting to go in"
  not_waiting      | 409         | "the car isn't waiting to go in"
  promise_at_risk  | 409         | "that would break a promised pickup time"
  not_later        | 400         | "the new time has to be later than the promised one"
  no_routine       | 404         | "the car has no routine"
  skip_too_far     | 400         | "a day can be skipped at most 366 days ahead"
  last_attendant   | 409         | "the tower would be left without an attendant"
}

pub fn Refusal.to_error(self) -> error.Error { error.new(@status, "{@message}", code: "{self}") }
