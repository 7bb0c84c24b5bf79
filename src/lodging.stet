// The routes by which a surveyor lodges a plan.
import error
import json { Json }
import multipart { Form }
import server/attachments
import server/http { Request, Response, SignedIn }
import server/private_rows { Private }
import server/saved_state { Tx }
import server/verbs { Verbs }
import ./access
import ./accounts
import ./areas { Area }
import ./forms { FormProblem }
import ./lodgements { Lodgement, Parcel, Upload }
import ./lots { Bundle }
import ./parcel_specs
import ./quota
import ./repeats { Attempt }
import ./request_limits
import ./requisitions { Requisition }
import ./row_specs { lodgement_at, opened, requisition_at, upload_at }
import ./same_parcel
import ./state { database, State, UsedKey }
import ./views { Receipt }

const lodge_route = "POST /lodgements"
const resubmit_route = "POST /lodgements/:id/uploads"

pub fn add_routes(edit router: http.Router<Text>) {
  router.with(http.Options { max_body: request_limits.max_upload_bytes, cpu: 2s }, group => {
    group.write(lodge_route, lodge)
    group.write(resubmit_route, resubmit)
  })
}

pub fn is_upload(request: Request) -> Bool {
  [lodge_route, resubmit_route].has("{request.method} {request.route()}")
}

// The lodgement that an upload is for.
type Target = new(Parcel, Area) | existing(Text)

fn lodge(caller: SignedIn<Text>, request: Request, form: Form) -> Response {
  access.permit_lodging(caller)
  forms.check_names(form, ["parcel", "parent_area_dm2"])
  target = Target.new(forms.parcel(form), forms.parent_area(form))
  forms.require_file(form, "plan")
  forms.require_file(form, "schedule")
  receive(caller, request, form, target)
}

fn resubmit(caller: SignedIn<Text>, request: Request, id: Str, form: Form) -> Response {
  access.permit_lodging(caller)
  known_retry = admit_resubmission(caller, request, id, form)
  forms.check_names(form, ["withdraw"])
  if form.files.is_empty() and forms.withdrawn(form).is_empty() {
    fail error.bad_request("a resubmission needs a plan, a schedule or a lot to withdraw")
  }

  receive(caller, request, form, :existing(id), known_retry)
}

// Refuses a lodgement that's missing or approved before the form is checked, so that nobody is told
// to mend a file when it's too late to send one. Only a retry gets past an approval, and its
// attempt is returned so that the form is hashed just once.
fn admit_resubmission(caller: SignedIn<Text>, request: Request, id: Str, form: Form) -> Attempt? {
  if database.read(request, state => access.lodgement(state, caller, id).approval is none) {
    return none
  }

  attempt = repeats.form_attempt(request, form)
  is_retry = database.read(request, state => attempt?.earlier(state, caller) is not none)
  if not is_retry { fail lodgements.already_approved() }
  attempt
}

// Does the slow work on a form, which other writers needn't wait for, and then makes one change.
// Only that change can tell a retry for sure, since its twin may be saved at any time before.
fn receive(
  caller: SignedIn<Text>,
  request: Request,
  form: Form,
  target: Target,
  known_retry: Attempt? = none,
) -> Response {
  // The lots that are saved are the ones that were read from this form.
  claim before save(_, _, _, _, _, upload) {
    any forms.contents(sent) returned found {
      identical(sent, form) and found is :readable(read) and identical(upload.bundle, read)
    }
  }

  bundle = match request.compute(() => forms.contents(form)) {
    :readable(bundle) => bundle
    :unreadable(problems) => return refuse(problems)
  }

  attempt = known_retry else repeats.form_attempt(request, form)
  contents = form.files.map(file => file.content[..])
  folder = database.upload_folder()
  attachments.create_many(caller, caller.id, folder, contents, database, (state, tx, stored) => {
    if attempt?.earlier(state, caller) is some(used) {
      return answer_retry(state, caller, tx, used)
    }

    upload = forms.upload(form, stored, bundle, tx.now)
    add_upload(edit state, caller, edit tx, target, upload, attempt)
  })
}

fn answer_retry(state: State, caller: SignedIn<Text>, tx: Tx, used: UsedKey) -> Response {
  current = access.own_lodgement(state, tx, used.lodgement)
  others = same_parcel.count(state, caller, used.lodgement, current.parcel)
  http.json_of(200, views.receipt(used.lodgement, used.number, current, others))
}

// Saves an upload that isn't a retry, charges its surveyor for it, and uses up its key.
fn add_upload(
  edit state: State,
  caller: SignedIn<Text>,
  edit tx: Tx,
  target: Target,
  take upload: Upload,
  attempt: Attempt?,
) -> Response {
  (id, chosen) = choose(state, edit tx, target)
  receipt = save(edit state, caller, tx, id, chosen, upload) catch refusal {
    return refuse([forms.explain(refusal)])
  }

  quota.check_memory(state, tx)
  if attempt is some(first) { first.remember(edit state, tx.user_id, id, receipt.upload) }
  http.json_of(201, receipt)
}

// Returns the target's id, and the lodgement as it is before the upload.
fn choose(state: State, edit tx: Tx, target: Target) -> (Text, Lodgement) {
  match target {
    :new(parcel, parent_area) => {
      id = state.new_lodgement_id(edit tx)
      surveyor_name = accounts.caller_name(tx)
      (id, Lodgement { surveyor_name, parcel, parent_area, lodged_at: tx.now })
    }
    :existing(id) => {
      lodgement = access.own_lodgement(state, tx, id)
      lodgement.refuse_if_approved()  // That may have happened since the upload was admitted.
      (id, lodgement)
    }
  }
}

// Merges the upload into `chosen`, and stores both, with the requisitions that it answers.
fn save(
  edit state: State,
  caller: SignedIn<Text>,
  tx: Tx,
  id: Str,
  chosen: Lodgement,
  take upload: Upload,
) -> Receipt {
  // The receipt is about what was stored, and gives the number that the upload can be fetched by.
  claim if succeeds {
    lodgement_at(state, id) is some(saved)
      and views.is_true_verdict(result.status, result.disagreements, saved)
      and lodgements.is_at(saved, result.stage)
      and result.id == id
      and result.upload == saved.last_upload
      and (old state).uploads.row((id, result.upload)) is none
      and identical(upload_at(state, id, result.upload), some(old upload))
  }

  claim if succeeds {
    lodgement_at(state, id) is some(saved) and identical(saved, Lodgement {
      ..chosen.with_upload((old upload).bundle),
      has_open_requisition: saved.has_open_requisition,
    })
  }

  // The count is of the parcel's other lodgements, none of which this upload changes.
  claim if succeeds {
    result.same_parcel_count == parcel_specs.count_of_others(old state, caller, id, chosen.parcel)
  }

  // The lodgement says whether any of its requisitions is still open, and no other's are touched.
  claim if succeeds {
    lodgement_at(state, id)?.has_open_requisition
        == (state.requisitions.count_by(it => it.open, id) > 0)
      and every key: (Text, Int) {
        key.0 == id or identical(state.requisitions.row(key), (old state).requisitions.row(key))
      }
  }

  // No requisition that this upload addresses is left open.
  claim if succeeds {
    every number: Int {
      if requisition_at(state, id, number) is some(left) and left.progress() is :open {
        not left.is_addressed_by((old upload).bundle)
      }
    }
  }

  claim identical(state.used_keys, (old state).used_keys)
  claim if fails refusal {
    lodgements.is_deserved(refusal, chosen, (old upload).bundle) and identical(state, old state)
  }

  others = same_parcel.count(state, caller, id, chosen.parcel)
  var lodgement = chosen.with_upload(upload.bundle)
  lodgement.has_open_requisition =
    answer_requisitions(edit state, tx, id, lodgement.last_upload, upload.bundle)
  receipt = views.receipt(id, lodgement.last_upload, lodgement, others)
  state.uploads.insert((id, lodgement.last_upload), Private(tx.user_id, upload))
  state.lodgements.put(id, Private(tx.user_id, lodgement))
  receipt
}

// Returns whether any are still open.
fn answer_requisitions(edit state: State, tx: Tx, id: Str, upload: Int, bundle: Bundle) -> Bool {
  claim identical(state, State { ..old state, requisitions: state.requisitions })

  // It answers each open one that the upload addresses, and changes no other.
  claim every key: (Text, Int) {
    if key.0 == id
        and requisition_at(old state, id, key.1) is some(earlier)
        and earlier.progress() is :open
        and earlier.is_addressed_by(bundle) {
      is_answered(state, old state, key, tx.user_id, upload)
    } else {
      identical(state.requisitions.row(key), (old state).requisitions.row(key))
    }
  }

  claim result == any number: Int { requisition_at(state, id, number)?.progress() == :open }

  claim result == (state.requisitions.count_by(it => it.open, id) > 0)

  open = access.own_open_requisitions(state, tx, id)
  for done, (number, requisition) in open {
    invariant every key: (Text, Int) {
      if key.0 == id
          and any at in 0..done { open[at].0 == key.1 and open[at].1.is_addressed_by(bundle) } {
        is_answered(state, old state, key, tx.user_id, upload)
      } else {
        identical(state.requisitions.row(key), (old state).requisitions.row(key))
      }
    }

    if requisition.is_addressed_by(bundle) {
      answered = Requisition { ..requisition, answered_by: upload }
      state.requisitions.put((id, number), Private(tx.user_id, answered))
      prove is_answered(state, old state, (id, number), tx.user_id, upload)
    }
  }

  proof open_ones_are_counted(state, id)
  open.any(((_, requisition)) => not requisition.is_addressed_by(bundle))
}

spec fn is_answered(
  after: State,
  before: State,
  key: (Text, Int),
  surveyor: Text,
  upload: Int,
) -> Bool {
  before.requisitions.row(key) is some(was)
    and after.requisitions.row(key) is some(now)
    and was.owner == surveyor
    and now.owner == surveyor
    and opened(was) is some(earlier)
    and identical(opened(now), some(Requisition { ..earlier, answered_by: upload }))
}

data Refused is Json { error: Text, message: Text, problems: List<FormProblem> }

fn refuse(problems: [FormProblem]) -> Response {
  message = "Nothing was saved, because of these problems."
  http.json(422, json.encode(Refused { error: "refused", message, problems }))
}

proof fn open_ones_are_counted(state: State, id: Text) {
  claim (state.requisitions.count_by(it => it.open, id) > 0)
    == any number: Int { requisition_at(state, id, number)?.progress() == :open }
}
