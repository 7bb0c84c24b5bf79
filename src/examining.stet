// The routes by which an examiner raises and clears requisitions, and approves a lodgement. Each
// reads its inputs only once the caller is admitted, so that a surveyor gets the same refusal
// whatever they send.
import error
import json { Json }
import server/http { Later, Request, Response, SignedIn }
import server/private_rows { Private }
import server/verbs { Verbs }
import ./access { Examined }
import ./accounts
import ./labels
import ./lodgements { Approval, Lodgement }
import ./parcel_specs
import ./parcels
import ./reconcile
import ./repeats
import ./requisitions { Requisition }
import ./row_specs { lodgement_at, requisition_at }
import ./state { database, State }
import ./views
import ./wording

pub fn add_routes(edit router: http.Router<Text>) {
  router.write("POST /lodgements/:id/requisitions", raise_requisition)
  router.write("POST /lodgements/:id/requisitions/:number/clear", clear_requisition)
  router.write("POST /lodgements/:id/approval", approve_lodgement)
}

// Its JSON is in the hashes that repeats.stet saves, so its fields have to keep their names and
// order.
pub data NewRequisition is Json { text: Text, lot: Text? }

fn raise_requisition(
  caller: SignedIn<Text>,
  request: Request,
  id: Str,
  body: Later<NewRequisition>,
) -> Response {
  database.change(caller, (state, tx) => {
    examined = access.lodgement_to_examine(state, caller, tx, id)
    sent = body.read()
    attempt = repeats.json_attempt(request, sent)
    if attempt?.earlier(state, caller) is some(used) {
      current = access.requisition(state, caller, examined, used.number)
      return http.json_of(200, views.requisition(used.number, current))
    }

    examined.lodgement.refuse_if_approved()
    requisition = Requisition {
      text: read_text(sent.text),
      lot: sent.lot.map(written => read_lot(written, examined.lodgement)),
      examiner: accounts.caller_name(tx),
      raised_at: tx.now,
    }

    number = access.next_requisition_number(state, examined)
    state.requisitions.insert((id, number), Private(examined.surveyor, requisition))
    update_open_mark(edit state, examined)
    if attempt is some(first) { first.remember(edit state, tx.user_id, id, number) }
    http.json_of(201, views.requisition(number, requisition))
  })
}

fn read_text(written: Str) -> Text {
  wording.read(written) catch flaw {
    reason: error.Sentence = match flaw {
      :too_long => "can't be over {wording.max_bytes} bytes"
      :no_letter_or_digit => "needs a letter or a digit"
      :not_plain => "can't have a line break, a control character or a direction override"
    }

    fail error.with_field(error.bad_request(reason), "text")
  }
}

// Returns the label as the lodgement shows it.
fn read_lot(written: Str, lodgement: Lodgement) -> Text {
  key = labels.key_of(written)
  if not lodgement.lots.has(key) {
    fail error.with_field(error.bad_request("isn't on the plan or the schedule"), "lot")
  }

  views.label_of(lodgement.lots, key)
}

fn clear_requisition(caller: SignedIn<Text>, id: Str, number: Later<Int>) -> Response {
  database.change(caller, (state, tx) => {
    examined = access.lodgement_to_examine(state, caller, tx, id)
    wanted = number.read()
    var requisition = access.requisition(state, caller, examined, wanted)
    if requisition.cleared_by is none {
      examined.lodgement.refuse_if_approved()
      requisition.cleared_by = accounts.caller_name(tx)
      state.requisitions.put((id, wanted), Private(examined.surveyor, requisition))
      update_open_mark(edit state, examined)
    }

    http.json_of(200, views.requisition(wanted, requisition))
  })
}

// Call this after changing a requisition, to keep `has_open_requisition` right. It writes the
// lodgement, which may take megabytes, only if that changes.
fn update_open_mark(edit state: State, examined: Examined) {
  claim if (state.requisitions.count_by(it => it.open, examined.id) > 0)
      == examined.lodgement.has_open_requisition {
    identical(state, old state)
  } else {
    is_rewritten(state, old state, examined, Lodgement {
      ..examined.lodgement,
      has_open_requisition: not examined.lodgement.has_open_requisition,
    })
  }

  has_open_requisition = access.has_open_requisition(state, examined)
  if has_open_requisition != examined.lodgement.has_open_requisition {
    rewrite(edit state, examined, Lodgement { ..examined.lodgement, has_open_requisition })
  }
}

data NewApproval is Json { upload: Int }

fn approve_lodgement(caller: SignedIn<Text>, id: Str, body: Later<NewApproval>) -> Response {
  database.change(caller, (state, tx) => {
    examined = access.lodgement_to_examine(state, caller, tx, id)
    approval = Approval {
      examiner: accounts.caller_name(tx),
      upload: body.read().upload,
      approved_at: tx.now,
    }

    save_approval(edit state, examined, approval) catch obstacle { return refuse(obstacle) }
    http.json_of(201, views.approval(approval))
  })
}

type Obstacle = approved | stale | needs_correction | uncleared | parcel_taken(Text)

fn save_approval(edit state: State, examined: Examined, approval: Approval) fails Obstacle {
  claim if fails obstacle {
    identical(state, old state) and is_first_obstacle(obstacle, state, examined, approval.upload)
  }

  claim if succeeds {
    is_rewritten(state, old state, examined, Lodgement { ..examined.lodgement, approval })
  }

  claim if succeeds {
    examined.lodgement.approval is none
      and approval.upload == examined.lodgement.last_upload
      and examined.lodgement.report().is_accepted()
      and state.requisitions.count_by(it => it.uncleared, examined.id) == 0
      and state.lodgements.count_by(
        it => it.approved_parcel,
        parcels.key_of(examined.lodgement.parcel),
      ) <= 1
  }

  // No other plan of this land was approved first.
  claim if succeeds {
    every id: Text {
      not parcel_specs.is_approved_for(old state, id, examined.lodgement.parcel)
    }
  }

  lodgement = examined.lodgement
  if lodgement.approval is not none { fail Obstacle.approved }
  if approval.upload != lodgement.last_upload { fail Obstacle.stale }
  if not lodgement.report().is_accepted() { fail Obstacle.needs_correction }
  if access.has_uncleared_requisition(state, examined) { fail Obstacle.uncleared }
  if access.approved_for_parcel(state, examined) is some(id) { fail Obstacle.parcel_taken(id) }
  rewrite(edit state, examined, Lodgement { ..lodgement, approval })
}

// The obstacle is really there, and none that comes before it is.
spec fn is_first_obstacle(
  obstacle: Obstacle,
  state: State,
  examined: Examined,
  upload: Int,
) -> Bool {
  lodgement = examined.lodgement
  is_unapproved = lodgement.approval is none
  is_current = is_unapproved and upload == lodgement.last_upload
  is_accepted = is_current and reconcile.agrees(lodgement.lots, lodgement.parent_area)
  has_uncleared = any number: Int {
    requisition_at(state, examined.id, number) is some(raised) and raised.cleared_by is none
  }

  match obstacle {
    :approved => not is_unapproved
    :stale => is_unapproved and not is_current
    :needs_correction => is_current and not is_accepted
    :uncleared => is_accepted and has_uncleared
    :parcel_taken(id) =>
      is_accepted and not has_uncleared and parcel_specs.is_in_the_way(state, id, lodgement.parcel)
  }
}

fn rewrite(edit state: State, examined: Examined, take lodgement: Lodgement) {
  claim is_rewritten(state, old state, examined, old lodgement)
  claim every key: Text {
    state.lodgements.count_by(it => it.approved_parcel, key)
      <= (old state).lodgements.count_by(it => it.approved_parcel, key) + 1
  }

  state.lodgements.put(examined.id, Private(examined.surveyor, lodgement))
}

// The examined lodgement is now `lodgement`, and no other row has changed.
spec fn is_rewritten(
  after: State,
  before: State,
  examined: Examined,
  lodgement: Lodgement,
) -> Bool {
  identical(after, State { ..before, lodgements: after.lodgements })
    and after.lodgements.differs_only_at(before.lodgements, examined.id)
    and after.lodgements.row(examined.id)?.owner == examined.surveyor
    and identical(lodgement_at(after, examined.id), some(lodgement))
}

// An `error.Error` won't do, since its message can't have an id.
data Refused is Json { error: Text, message: Text }

fn refuse(found: Obstacle) -> Response {
  (code, message): (Text, Text) = match found {
    :approved => ("approved", "the lodgement is approved already")
    :stale => ("stale", "that isn't the lodgement's last upload")
    :needs_correction => ("needs_correction", "the lodgement has disagreements")
    :uncleared => ("uncleared", "a requisition isn't cleared")
    :parcel_taken(other) => ("parcel_taken", "lodgement {other} of this parcel is approved")
  }

  http.json(409, json.encode(Refused { error: code, message }))
}
