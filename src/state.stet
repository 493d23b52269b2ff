// The stored data, and the rules that every change to it has to follow.
import server/saved_state { Tx }
import server/store
import ./access { Role }
import ./roads { RoadMap }

pub type State {
  // This has one row. It's a table so that it's only written when it changes.
  maps: store.Table<Text, Frozen<RoadMap>> = store.Table(),
}

pub State is store.Tables

pub const database = saved_state.Database<State>.new()

const map_key = "village"

pub fn State.map(self) -> Frozen<RoadMap> { @maps.get(map_key) else Frozen.of(RoadMap.empty()) }

pub fn State.set_map(edit self, map: Frozen<RoadMap>) { @maps.put(map_key, map) }

pub State is saved_state.Stored {
  keeps_members = true

  // This runs after every change, whichever route made it. If a rule is broken, nothing is saved.
  fn rules(before: State, after: State, edit tx: Tx) {
    State { maps } = after
    is_clerk = tx.role >= Role.clerk.rank

    has_same_map = maps.all_changes(before.maps, (_, _, _) => false)
    tx.guard_rule("only a clerk changes the roads", is_clerk or has_same_map)
  }
}
