// How a claim looks up a stored row, whoever owns it. None of it runs.
import server/private_rows { Private }
import ./lodgements { Lodgement, Upload }
import ./requisitions { Requisition }
import ./state { State }

pub spec fn lodgement_at(state: State, id: Text) -> Lodgement? {
  opened(try state.lodgements.row(id))
}

pub spec fn upload_at(state: State, id: Text, number: Int) -> Upload? {
  opened(try state.uploads.row((id, number)))
}

pub spec fn requisition_at(state: State, id: Text, number: Int) -> Requisition? {
  opened(try state.requisitions.row((id, number)))
}

pub spec fn opened<T: Copy + Owned>(stored: Private<T>) -> T? {
  stored.read(private_rows.read_as(stored.owner))
}
