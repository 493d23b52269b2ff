// Who may do what.
import error
import json { Json }
import time { Date }
import server/http { SignedIn, Staff }
import server/saved_state { Tx }
import server/verbs
import ./day { Day }
import ./state { State }

// Each role may do all that those of a lower rank may.
pub table Role | rank: Int {
  resident     | 0
  driver       | 1
  clerk        | 2
  admin        | 3
}

pub Role is Json

pub fn Role.of_rank(rank: Int) -> Role {
  Role.all.first_where(role => role.rank == rank) else panic("accounts only get these roles")
}

// The caller of a route that shows everyone's rides.
pub type Driver = verbs.HasRole<Text, 1>

// Who is asking.
pub check Viewer { id: Text, rank: Int }

pub fn viewer_for(caller: SignedIn<Text>) -> Viewer { Viewer { id: caller.id, rank: caller.role } }

pub fn writer_for(tx: Tx) -> Viewer { Viewer { id: tx.user_id, rank: tx.role } }

fn Viewer.may_act_for(self, passenger: Str) -> Bool { passenger == @id or @rank >= Role.clerk.rank }

// Whom a request is about, which is the caller unless it names someone.
pub fn Viewer.passenger(self, named: Text?) -> Text {
  claim if succeeds { result == @id or @rank >= Role.clerk.rank }

  passenger = named else @id
  if not @may_act_for(passenger) {
    fail error.forbidden("only a clerk acts for others", code: "not_allowed")
  }

  passenger
}

// Nobody can close the account of an equal, so nobody may open one.
pub fn check_may_appoint(caller: Staff<Text>, role: Role) {
  if role.rank >= caller.role {
    fail error.forbidden("an account's role has to be below your own", code: "outranked")
  }
}

// Someone else's booking gets 404, as if it didn't exist.
pub fn Viewer.day_of_booking(self, state: State, id: Str) -> (Date, Day) {
  claim if succeeds {
    result.1.outbound_of(id) is some(found)
      and (found.ride.passenger == @id or @rank >= Role.clerk.rank)
  }

  // A refusal is the same whether or not there's such a booking.
  claim if fails refusal { identical(refusal, error.not_found()) }

  (date, day) = state.days.find(it => it.booking, id) else fail error.not_found()
  trip = day.outbound_of(id) else panic("the index has this day's bookings")
  if not @may_act_for(trip.ride.passenger) { fail error.not_found() }
  (date, day)
}
