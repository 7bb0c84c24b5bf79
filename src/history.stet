// The routes that show a lodgement's uploads, the original files, and each lot's past.
import error
import json { Json }
import server/attachments
import server/http { Request, SignedIn }
import server/verbs { Verbs }
import ./access
import ./labels { LabelKey }
import ./lodgements { Original, Upload }
import ./state { database }
import ./viewing { Wanted }
import ./views { PlanView, ScheduleView }

pub fn add_routes(edit router: http.Router<Text>) {
  router.read("GET /lodgements/:id/uploads", list_uploads)
  router.stream("GET /lodgements/:id/uploads/:number/plan", fetch_plan)
  router.stream("GET /lodgements/:id/uploads/:number/schedule", fetch_schedule)
  router.read("GET /lodgements/:id/history", lot_history)
}

data FileView is Json { name: Text, bytes: Int, sha256: Text }

data UploadView {
  upload: Int,
  received_at: Moment,
  plan: FileView?,
  schedule: FileView?,
  withdrawn: List<Text>,
}

UploadView is Json { writes_null = true }

data UploadPage { uploads: List<UploadView>, next: Text? }
UploadPage is Json { writes_null = true }

fn list_uploads(caller: SignedIn<Text>, request: Request, id: Str, wanted: Wanted) -> UploadPage {
  database.read(request, state => {
    uploads = access.uploads(state, caller, id)
    page = uploads.page(wanted.from, wanted.limit, ((_, number), stored) => {
      upload_view(number, try access.read(caller, stored))
    })

    UploadPage { uploads: page.items, next: page.next }
  })
}

fn upload_view(number: Int, upload: Upload) -> UploadView {
  UploadView {
    upload: number,
    received_at: upload.received_at,
    plan: upload.plan.map(original => file_view(original)),
    schedule: upload.schedule.map(original => file_view(original)),
    withdrawn: upload.bundle.withdrawn.keys(),
  }
}

fn file_view(original: Original) -> FileView {
  FileView { name: original.name, bytes: original.file.blob.size, sha256: original.file.sha256 }
}

// A download isn't given the surveyor's name for it, whose extension could make it a program.
fn fetch_plan(
  caller: SignedIn<Text>,
  edit out: http.Stream,
  request: Request,
  id: Str,
  number: Int,
) {
  original =
    database.read(request, state => error.found(access.upload(state, caller, id, number).plan))
  send(request, original, "text/plain; charset=utf-8", "plan-{id}-upload-{number}.txt", edit out)
}

fn fetch_schedule(
  caller: SignedIn<Text>,
  edit out: http.Stream,
  request: Request,
  id: Str,
  number: Int,
) {
  original =
    database.read(request, state => error.found(access.upload(state, caller, id, number).schedule))
  send(request, original, "text/csv; charset=utf-8", "schedule-{id}-upload-{number}.csv", edit out)
}

fn send(request: Request, original: Original, media_type: Str, name: Str, edit out: http.Stream) {
  attachments.send(request, database.upload_folder(), original.file, media_type, name, edit out)
}

data WantedLot is http.Query { lot: Text }

// What one upload said about a lot.
data Mention is Json {
  upload: Int,
  received_at: Moment,
  plan: List<PlanView>,
  schedule: List<ScheduleView>,
  is_withdrawn: Bool,
}

data MentionPage { history: List<Mention>, next: Text? }
MentionPage is Json { writes_null = true }

fn lot_history(
  caller: SignedIn<Text>,
  request: Request,
  id: Str,
  about: WantedLot,
  wanted: Wanted,
) -> MentionPage {
  key = labels.key_of(about.lot)
  database.read(request, state => {
    uploads = access.uploads(state, caller, id)
    page = uploads.page(wanted.from, wanted.limit, ((_, number), stored) => {
      mention(key, number, try access.read(caller, stored))
    })

    MentionPage { history: page.items, next: page.next }
  })
}

fn mention(key: LabelKey, number: Int, upload: Upload) -> Mention? {
  // An upload is in a lot's history if it named the lot, with just what it said of it.
  claim (result is not none)
    == (upload.bundle.plan.has(key)
      or upload.bundle.schedule.has(key)
      or upload.bundle.withdrawn.has(key))
  claim if result is some(said) {
    said.upload == number
      and views.shows_plan(said.plan, upload.bundle.plan.get(key) else [], number)
      and views.shows_schedule(said.schedule, upload.bundle.schedule.get(key) else [], number)
      and said.is_withdrawn == upload.bundle.withdrawn.has(key)
  }

  bundle = upload.bundle
  if not bundle.names(key) { return none }
  Mention {
    upload: number,
    received_at: upload.received_at,
    plan: views.plan_views(bundle.plan.get(key) else [], number),
    schedule: views.schedule_views(bundle.schedule.get(key) else [], number),
    is_withdrawn: bundle.withdrawn.has(key),
  }
}
