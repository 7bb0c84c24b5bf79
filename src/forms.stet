// Reads the form that carries a bundle.
import error
import json { Json }
import multipart { Form }
import unicode
import server/attachments
import ./areas { Area }
import ./lodgements { Original, Parcel, Refusal, Upload }
import ./lots { Bundle }
import ./plan_export
import ./reading { Problem, Reading }
import ./schedule_sheet
import ./visible

const max_file_name_bytes = 255

// Refuses a part with any other name, since a misspelled one would be dropped without a word.
pub fn check_names(form: Form, fields: [Str]) {
  for (name, _) in form.fields.all {
    if not fields.has(name) { fail bad_part(name, "isn't a text field of this form") }
  }

  for file in form.files {
    name = file.header.field_name
    if name != "plan" and name != "schedule" { fail bad_part(name, "isn't a file of this form") }
    if file.header.client_file_name.size > max_file_name_bytes {
      fail bad_part(name, "can't have a file name of more than {max_file_name_bytes} bytes")
    }
  }
}

fn bad_part(name: Str, take reason: error.Sentence) -> error.Error {
  error.with_field(error.bad_request(reason), name)
}

pub fn parcel(form: Form) -> Parcel {
  claim if succeeds { visible.is_plain_line(result) }

  written = form.fields.get("parcel") else fail bad_part("parcel", "is needed")
  trimmed = unicode.trim(written)
  if not visible.is_plain(trimmed) {
    fail bad_part("parcel", "can't have a line break, a control character or a direction override")
  }

  if visible.shows_something(trimmed) and Parcel.of(copy trimmed) is some(name) { return name }
  fail bad_part("parcel", "must be 1 to 200 bytes of visible text")
}

pub fn parent_area(form: Form) -> Area {
  written = form.fields.get("parent_area_dm2") else fail bad_part("parent_area_dm2", "is needed")
  areas.read(written) else fail bad_part("parent_area_dm2", areas.requirement)
}

pub fn require_file(form: Form, name: Str) {
  if form.file(name) is none { fail bad_part(name, "is needed") }
}

pub data FormProblem is Json { field: Text?, line: Int?, message: Text }

pub type Contents = readable(Bundle) | unreadable(List<FormProblem>)

pub fn contents(form: Form) -> Contents {
  // The bundle has all that the readers found in the form's files, and nothing else. It's refused
  // only if one of them has a problem.
  claim if succeeds {
    plan = reading_of(form, "plan", plan_export.read)
    schedule = reading_of(form, "schedule", schedule_sheet.read)
    if plan.problems.is_empty() and schedule.problems.is_empty() {
      result is :readable(bundle)
        and bundle == Bundle.of(plan.entries, schedule.entries, withdrawn(form))
    } else {
      result is :unreadable(listed) and listed.size == plan.problems.size + schedule.problems.size
    }
  }

  plan = reading_of(form, "plan", plan_export.read)
  schedule = reading_of(form, "schedule", schedule_sheet.read)
  problems = in_field("plan", plan.problems) + in_field("schedule", schedule.problems)
  if not problems.is_empty() { return :unreadable(problems) }
  :readable(Bundle.of(plan.entries, schedule.entries, withdrawn(form)))
}

// A browser sends an input that was left blank, which withdraws nothing.
pub fn withdrawn(form: Form) -> List<Text> {
  claim every label: Text {
    result.has(label) == (form.fields.all.has(("withdraw", label)) and not label.is_blank())
  }

  form.fields.get_all("withdraw").filter(label => not label.is_blank()).map(label => copy label)
}

pub fn explain(refusal: Refusal) -> FormProblem {
  (field, message) = match refusal {
    :sent_and_withdrawn(key) =>
      (some("withdraw"), "This upload both has \"{key}\" and withdraws it.")
    :no_such_lot(key) => (some("withdraw"), "The lodgement has no lot \"{key}\".")
    :too_many_lots => (none, "A lodgement can't have more than {reading.max_lots} lots.")
  }

  FormProblem { field, line: none, message }
}

// A file that wasn't sent has no entries, and no problems.
fn reading_of<T: Owned>(form: Form, name: Str, read: fn([u8]) -> Reading<T>) -> Reading<T> {
  file = form.file(name) else return Reading<T> {}
  read(file.content)
}

fn in_field(name: Str, problems: [Problem]) -> List<FormProblem> {
  problems.map(problem => FormProblem { field: name, line: problem.line, message: problem.message })
}

// `stored` has the form's files, in the form's order.
pub fn upload(form: Form, stored: [attachments.File], bundle: Bundle, now: Moment) -> Upload {
  claim identical(result.bundle, bundle)

  Upload {
    received_at: now,
    plan: original(form, stored, "plan"),
    schedule: original(form, stored, "schedule"),
    bundle,
  }
}

fn original(form: Form, stored: [attachments.File], name: Str) -> Original? {
  at = try form.files.find_where(file => file.header.field_name == name)
  Original { name: form.files[at].header.client_file_name, file: stored[at] }
}
