// The words for each `Refusal`. Its name is the code that a client sees.
import error
import ./booking { Refusal }

// What was refused, since some refusals are worded for that.
pub type Asked = new_booking | booking_with_train_home | report | new_party | cancellation

pub fn refused(refusal: Refusal, asked: Asked) -> error.Error {
  error.conflict(message(refusal, asked), code: "{refusal}")
}

table message(refusal: Refusal, asked: Asked) -> error.Sentence {
  :ride_limit_too_short | _                        => "even a direct ride takes longer than that"
  :too_late             | _                        => "it's too late for that"
  :already_booked       | _                        => "the passenger already has a ride at that time"
  :too_many_bookings    | _                        => "the passenger has too many bookings that day"
  :done_before_arrival  | :booking_with_train_home => "that train is in too soon to come back on"
  :done_before_arrival  | _                        => "the passenger may not have arrived by done_by"
  :no_fallback          | _                        => "the van has no room for a return, so nothing was booked"
  :no_return            | _                        => "that booking has no return"
  :not_there_yet        | _                        => "the passenger hasn't been dropped off yet"
  :no_room              | :report                  => "no later ride fits, so they still hold their return"
  :no_room              | :new_party               => "the van can't take that party, so the booking stands as it was"
  :no_room              | _                        => "the van can't fit that ride in"
}
