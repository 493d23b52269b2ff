// What `State.rules` asks about who is making a change.
part of state

fn gives_only_roles_below(rank: Int, tx: Tx) -> Bool {
  tx.members.new_roles().all(new => new.role < rank)
}

fn keeps_every_service(before: State, after: State) -> Bool {
  after.days.all_changes(before.days, (_, was, day) => was?.service == day?.service)
}

fn alters_only_rides_of(passenger: Str, before: State, after: State) -> Bool {
  after.days.all_changes(before.days, (_, was, day) => {
    others_rides(was, passenger) == others_rides(day, passenger)
  })
}

fn others_rides(stored: Day?, passenger: Str) -> List<Ride> {
  rides_of(stored).filter(ride => ride.passenger != passenger)
}
