// The routes by which a surveyor lodges a plan.
import error
import json { Json }
import multipart
import unicode
import server/http { Created, Reply, Request, Response, SignedIn }
import server/private_rows { Private }
import server/verbs { Verbs }
import ./areas { Area }
import ./state { database, Lodgement, Parcel }

pub fn add_routes(edit router: http.Router<Text>) { router.write("POST /lodgements", lodge) }

data Receipt is Json { id: Text }

fn lodge(caller: SignedIn<Text>, request: Request, form: multipart.Form) -> Response {
  parcel = error.check_field("parcel", parcel_in(form), "must be 1 to 200 bytes of text")
  parent_area = error.check_field("parent_area_dm2", parent_area_in(form), areas.requirement)
  database.write(request, caller, (state, tx) => {
    id = tx.new_id()
    lodgement = Lodgement { parcel, parent_area, lodged_at: tx.now }
    state.lodgements.insert(id, Private(tx.user_id, lodgement))
    Created(Receipt { id }).respond()
  })
}

fn parcel_in(form: multipart.Form) -> Parcel? {
  Parcel.of(copy unicode.trim(try form.fields.get("parcel")))
}

fn parent_area_in(form: multipart.Form) -> Area? {
  areas.read(try form.fields.get("parent_area_dm2"))
}
