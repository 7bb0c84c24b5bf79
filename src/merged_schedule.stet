// The merged schedule that examiners download. There's only one while the lodgement is accepted,
// so that a title can't be drawn up from a sheet that disagrees with its plan.
import csv
import ./areas { Area }
import ./headings
import ./labels { LabelKey }
import ./lots { Lots }
import ./reconcile

pub data Row {
  key: LabelKey,
  label: Text,
  area: Area,
  owner: Text,
  plan_upload: Int,
  schedule_upload: Int,
}

pub fn rows(lots: Lots, parent_area: Area) -> List<Row>? {
  claim (result is not none) == reconcile.agrees(lots, parent_area)

  // No scheduled lot is left out or listed twice, and none on the plan goes without an owner.
  claim if result is some(listed) { listed.map(row => row.key) == lots.schedule.keys() }
  claim if result is some(listed) {
    every key, drawn in lots.plan {
      drawn.entries.is_empty() or listed.any(row => row.key == key)
    }
  }

  claim if result is some(listed) {
    every row in listed { is_faithful(row, lots) }
  }

  // No land is given away twice, or to nobody.
  claim if result is some(listed) { listed.sum(row => row.area) == parent_area }

  if not reconcile.report(lots, parent_area).is_accepted() { return none }

  // This spares the prover a long search for the row of each lot on the plan.
  prove every key, drawn in lots.plan { drawn.entries.is_empty() or lots.schedule.has(key) }

  lots.schedule.keys().map(key => row_for(lots, key))
}

fn row_for(lots: Lots, key: LabelKey) -> Row {
  (drawn, scheduled) = (lots.plan[key], lots.schedule[key])
  Row {
    key,
    label: drawn.entries[0].label,
    area: scheduled.entries[0].area,
    owner: scheduled.entries[0].owner,
    plan_upload: drawn.upload,
    schedule_upload: scheduled.upload,
  }
}

// The row's lot is once on each document, and the row says what they do.
spec fn is_faithful(row: Row, lots: Lots) -> Bool {
  lots.plan.get(row.key) is some(drawn)
    and drawn.entries.size == 1
    and drawn.entries[0].label == row.label
    and drawn.entries[0].area == row.area
    and drawn.upload == row.plan_upload
    and lots.schedule.get(row.key) is some(scheduled)
    and scheduled.entries.size == 1
    and scheduled.entries[0].owner == row.owner
    and scheduled.entries[0].area == row.area
    and scheduled.upload == row.schedule_upload
}

// `:words` stops a spreadsheet from turning a label such as 3-4 into a date.
fn writer() -> csv.Writer { csv.Writer.for_people(',', [:words, :general, :words]) }

// A surveyor may send this back, so schedule_sheet.stet has to read it as the same lots.
pub fn sheet(listed: [Row]) -> csv.Writer {
  var out = writer()
  out.write_row([
    headings.label,
    headings.area,
    headings.owner,
    headings.plan_upload,
    headings.schedule_upload,
  ])
  for row in listed {
    out.write_row([
      row.label,
      "{row.area}",
      row.owner,
      "{row.plan_upload}",
      "{row.schedule_upload}",
    ])
  }

  out
}

// Takes the ' marks that `sheet` adds off a label or an owner.
pub fn unmarked(cell: Str) -> Text {
  plain = csv.unescape_formula(cell)

  // The library takes a ' off any text with a digit, even one that was typed, as in '90s Trust.
  if cell.starts_with("'") and not is_written_with_mark(plain) { "'{plain}" } else { plain }
}

fn is_written_with_mark(label_or_owner: Str) -> Bool {
  var out = writer()
  out.write_cell(label_or_owner)
  out.take_text().trim_prefix(`"`).starts_with("'")
}
