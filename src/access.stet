// Who may do what.
import error
import json { Json }
import time { Date }
import server/http { SignedIn, Staff }
import server/members { Member }
import server/saved_state { Tx }
import server/verbs
import ./day { Day }
import ./state { State }

// Each role may do all that those of a lower rank may. Only the first admin has the rank that's
// here, and later ones have higher ranks.
pub table Role | rank: Int {
  resident     | 0
  driver       | 1
  clerk        | 2
  admin        | 3
}

pub Role is Json

pub fn Role.of_rank(rank: Int) -> Role {
  if rank > Role.admin.rank { return :admin }
  Role.all.first_where(role => role.rank == rank) else panic("accounts only get these roles")
}

// An admin who's added at startup outranks everyone who has an account, so that they can shut out
// an earlier admin, and no earlier one can shut them out.
pub fn rank_of_new_admin(people: [Member]) -> Int {
  claim result >= Role.admin.rank and every person in people { person.role < result }

  highest = people.map(person => person.role).max() else 0
  max(highest + 1, Role.admin.rank)
}

// The caller of a route that shows everyone's rides.
pub type Driver = verbs.HasRole<Text, 1>

// Who is asking.
pub check Viewer { id: Text, rank: Int }

pub fn viewer_for(caller: SignedIn<Text>) -> Viewer { Viewer { id: caller.id, rank: caller.role } }

pub fn writer_for(tx: Tx) -> Viewer { Viewer { id: tx.user_id, rank: tx.role } }

fn Viewer.may_act_for(self, passenger: Str) -> Bool { passenger == @id or @rank >= Role.clerk.rank }

// Whom a request is about, which is the caller unless it names someone.
pub fn Viewer.passenger(self, named: Text?) -> Text {
  claim if succeeds { result == @id or @rank >= Role.clerk.rank }

  passenger = named else @id
  if not @may_act_for(passenger) {
    fail error.forbidden("only a clerk acts for others", code: "not_allowed")
  }

  passenger
}

// Nobody can close the account of an equal, so nobody may open one. All admins are equals here.
pub fn check_may_appoint(caller: Staff<Text>, role: Role) {
  claim if succeeds { role.rank < caller.role and role is not :admin }

  if role.rank >= Role.of_rank(caller.role).rank {
    fail error.forbidden("an account's role has to be below your own", code: "outranked")
  }
}

// Someone else's booking gets 404, as if it didn't exist.
pub fn Viewer.day_of_booking(self, state: State, id: Str) -> (Date, Day) {
  claim if succeeds {
    result.1.outbound_of(id) is some(found)
      and (found.ride.passenger == @id or @rank >= Role.clerk.rank)
  }

  // A refusal is the same whether or not there's such a booking.
  claim if fails refusal { identical(refusal, error.not_found()) }

  (date, day) = state.days.find(it => it.booking, id) else fail error.not_found()
  trip = day.outbound_of(id) else panic("the index has this day's bookings")
  if not @may_act_for(trip.ride.passenger) { fail error.not_found() }
  (date, day)
}
