// Who may do what. Handlers look inside rows only through these functions.
import error
import server/http { SignedIn }
import server/private_rows { Private }
import server/saved_state { Tx }
import ./lodgements { Lodgement, Upload }
import ./state { State }

// A member's role. Anyone who joins is a surveyor. The registrar appoints examiners, and is one
// too.
pub const surveyor = 0
pub const examiner = 1
pub const registrar = 2

pub fn is_examiner(caller: SignedIn<Text>) -> Bool { caller.role >= examiner }

// Whoever examines plans mustn't also supply them.
pub fn permit_lodging(caller: SignedIn<Text>) {
  if is_examiner(caller) {
    fail error.forbidden("an examiner can't lodge", code: "not_a_surveyor")
  }
}

// Returns none if the caller may not see this row.
pub fn read<T>(caller: SignedIn<Text>, stored: Private<T>) -> read T? {
  from stored
  claim (result is not none) == (stored.owner == caller.id or caller.role > surveyor)

  stored.read(private_rows.read_as(if is_examiner(caller) { stored.owner } else { caller.id }))
}

// Returns the lodgement for the change's caller to add an upload to.
pub fn own_lodgement(state: State, tx: Tx, id: Str) -> Lodgement {
  claim if succeeds { state.lodgements.row(id)?.owner == tx.user_id }

  stored = error.found(state.lodgements.get(id))
  error.found(stored.read(private_rows.read_as(tx.user_id)))
}

// Another surveyor's lodgement gets 404, as if it didn't exist.
pub fn lodgement(state: State, caller: SignedIn<Text>, id: Str) -> Lodgement {
  stored = error.found(state.lodgements.get(id))
  error.found(read(caller, stored))
}

pub fn upload(state: State, caller: SignedIn<Text>, id: Str, number: Int) -> Upload {
  stored = error.found(state.uploads.get((id, number)))
  error.found(read(caller, stored))
}
