// Who may see what. Queries and mutations get their seniors from these functions. An export that's
// only for coordinators says so by taking `Staff`.
import calls
import server/private_rows { Private }
import ./roles { Role }
import ./saved
import ./state { Senior, State }

// Coordinators see every senior. Volunteers see only those who are being served.
pub fn visible(rank: Int, stored: Private<Senior>) -> Senior? {
  claim if result is some(shown) and shown.is_paused { rank >= Role.coordinator.rank() }

  found = try stored.read(private_rows.read_as(state.charity))
  if found.is_paused and rank < Role.coordinator.rank() { return none }
  found
}

pub fn senior(db: State, rank: Int, id: Str) -> Senior {
  if db.seniors.get(id) is some(stored) and visible(rank, stored) is some(found) { return found }
  fail not_listed()
}

pub fn not_listed() -> calls.CallError { calls.not_found("That senior isn't on the list.") }

// The seniors whom someone of this rank may see, by id.
pub fn seniors(db: State, rank: Int) -> Map<Text, Senior> {
  claim every id: Text { result.get(id) == seen_by(db, rank, id) }

  var found = Map<Text, Senior>()
  for row in db.seniors.all() {
    invariant every id: Text {
      found.get(id) == if _rest.rows_left().has(id) { none } else { seen_by(db, rank, id) }
    }

    if visible(rank, row.value()) is some(shown) { found[row.key()] = shown }
  }

  found
}

spec fn seen_by(db: State, rank: Int, id: Str) -> Senior? {
  found = try saved.senior(db, id)
  if rank >= Role.coordinator.rank() or not found.is_paused { found } else { none }
}
