// Reads a lot schedule, which is CSV with the columns label, area_dm2 and owner.
import csv
import unicode
import ./areas
import ./headings
import ./labels
import ./lots { ScheduleEntry }
import ./merged_schedule
import ./reading { BadLine, Problem, Reading }
import ./visible
import ./wording

const max_columns = 200

const one_line_advice =
  "Put each row on one line, ending in LF or CR LF. A stray quote or ditto mark may be the cause."

// Where each column is, how many the heading row has, and whether it's a merged schedule's.
data Columns { label: Size, area: Size, owner: Size, count: Size, is_download: Bool }

// Returns the label or the owner that a cell stands for.
fn Columns.meant(self, cell: Str) -> Text {
  if @is_download { merged_schedule.unmarked(cell) } else { cell }
}

pub fn read(content: [u8]) -> Reading<ScheduleEntry> {
  // If the file isn't refused, no row was dropped or joined to another, and no lot was made up.
  claim if result.problems.is_empty() {
    content.utf8() is some(text)
      and is_sheet_of(result.entries, csv.table_of(csv.without_bom(text, true), ','))
  }

  claim every entry in result.entries { visible.is_plain_line(entry.owner) }

  reading.read_file<ScheduleEntry>(content, (text, found) => {
    // `named_reader` would give up at the first row that has the wrong number of cells.
    var rows = csv.reader(text, ',')
    rows.max_cells = max_columns

    // Once the quoting is broken, there's no telling where later rows begin. The failure's own line
    // may be far below the quote that caused it, so this gives the row's.
    read_rows(edit rows, edit found) catch e {
      fault = if e.kind is :too_many_cells {
        "A row can't have more than {max_columns} cells"
      } else {
        "This isn't CSV: {e.kind.message()}"
      }

      message = "{fault}. {one_line_advice}"
      found.problems.push(Problem { line: rows.line, message })
    }
  })
}

fn read_rows(edit rows: csv.Reader, edit found: Reading<ScheduleEntry>) {
  proved require rows.separator_byte() == ',' and not rows.is_exact()
  claim if succeeds and (old found).entries.is_empty() and found.problems.is_empty() {
    found.entries.is_empty()
      or is_sheet_of(found.entries, csv.table_of((old rows).remaining(), ','))
  }

  claim if (old found).entries.is_empty() {
    every entry in found.entries { visible.is_plain_line(entry.owner) }
  }

  if not skip_to_headings(edit rows) { return }
  columns = read_headings(rows.row) catch bad {
    found.problems.push(Problem { line: rows.line, message: bad.message })
    return
  }

  read_lots(edit rows, columns, edit found)
}

// Moves to the first row that isn't blank, and returns false if there's none.
fn skip_to_headings(edit rows: csv.Reader) -> Bool {
  proved require rows.separator_byte() == ',' and not rows.is_exact()
  claim if succeeds { rows.separator_byte() == ',' and not rows.is_exact() }
  claim if succeeds and result {
    sheet = csv.table_of((old rows).remaining(), ',')
    below = csv.table_of(rows.remaining(), ',')
    top = sheet.size - below.size - 1
    top >= 0
      and are_blank_above(sheet, top)
      and bytes_of(rows.row) == sheet[top]
      and below == sheet[top + 1..]
  }

  spec sheet = csv.table_of(rows.remaining(), ',')
  spec var top = 0
  while rows.next() {
    invariant 0 <= top <= sheet.size and csv.table_of(rows.remaining(), ',') == sheet[top..]
    invariant are_blank_above(sheet, top)

    prove top < sheet.size and bytes_of(rows.row) == sheet[top]
    if not is_skipped(rows.row) { return true }
    spec top += 1
  }

  false
}

fn read_lots(edit rows: csv.Reader, columns: Columns, edit found: Reading<ScheduleEntry>) {
  proved require rows.separator_byte() == ',' and not rows.is_exact()
  claim if succeeds and (old found).entries.is_empty() and found.problems.is_empty() {
    is_read_from(found.entries, columns, csv.table_of((old rows).remaining(), ','))
  }

  claim if (old found).entries.is_empty() {
    every entry in found.entries { visible.is_plain_line(entry.owner) }
  }

  spec below = csv.table_of(rows.remaining(), ',')
  spec var done = 0
  while rows.next() {
    invariant 0 <= done <= below.size and csv.table_of(rows.remaining(), ',') == below[done..]
    invariant if (old found).entries.is_empty() and found.problems.is_empty() {
      is_read_from(found.entries, columns, below[..done])
    }

    prove done < below.size and bytes_of(rows.row) == below[done]
    spec done += 1
    if is_skipped(rows.row) { continue }
    if not found.add_line(rows.line, () => read_lot(rows.row, columns)) { return }
  }
}

// Spreadsheets export a blank row as ",,".
fn is_skipped(row: [Text]) -> Bool {
  claim result == (says_nothing(bytes_of(row)) and is_one_line(bytes_of(row)))

  row.all(cell => cell.is_blank()) and not is_broken(row)
}

// CSV lets a cell have several lines, so two stray quotes would swallow the rows between them.
fn is_broken(row: [Text]) -> Bool {
  claim result == not is_one_line(bytes_of(row))

  row.any(cell => visible.has_line_break(cell))
}

fn broken_row() -> BadLine {
  BadLine { message: "A cell has a line break. {one_line_advice}" }
}

fn read_headings(row: [Text]) -> Columns {
  claim if succeeds {
    is_one_line(bytes_of(row)) and are_columns_of(result, bytes_of(row))
  }

  if is_broken(row) { fail broken_row() }
  find_columns(row) else {
    needed = "{headings.label}, {headings.area} and {headings.owner}"
    fail BadLine { message: "The first row must have the headings {needed}, once each." }
  }
}

fn find_columns(row: [Text]) -> Columns? {
  names = heading_names(row)
  Columns {
    label: try only_position(names, headings.label),
    area: try only_position(names, headings.area),
    owner: try only_position(names, headings.owner),
    count: row.size,
    is_download: names.has(headings.plan_upload) and names.has(headings.schedule_upload),
  }
}

fn heading_names(row: [Text]) -> List<Text> {
  claim every name: Text { result.has(name) == has_heading(bytes_of(row), name) }

  row.map(cell => cell.trim().lower_ascii())
}

fn only_position(names: [Text], wanted: Str) -> Size? {
  if names.count(name => name == wanted) == 1 { names.find(wanted) } else { none }
}

fn read_lot(row: [Text], columns: Columns) -> ScheduleEntry {
  claim if succeeds {
    is_one_line(bytes_of(row)) and declares(columns, bytes_of(row), result)
  }

  claim if succeeds { visible.is_plain_line(result.owner) }

  if is_broken(row) { fail broken_row() }

  // An extra cell may be the second half of an owner such as Smith, J.
  if row.size != columns.count {
    fail BadLine { message: "The row must have {columns.count} cells, and has {row.size}." }
  }

  label = reading.label(columns.meant(row[columns.label]))
  area = reading.area(row[columns.area], label)
  ScheduleEntry { label, area, owner: read_owner(columns.meant(row[columns.owner]), label) }
}

fn read_owner(written: Str, lot: Str) -> Text {
  wording.read(written) catch flaw {
    message = match flaw {
      :too_long => "The owner of {lot} must be 1 to {wording.max_bytes} bytes of visible text."
      :no_letter_or_digit =>
        "The owner of {lot} needs a letter or a digit. Write the name out, not a ditto mark."
      :not_plain =>
        "The owner of {lot} has a control character or a direction override. Type it afresh."
    }

    fail BadLine { message }
  }
}

// Only blank rows are above the headings, and the entries are read from the rest by those.
spec fn is_sheet_of(entries: [ScheduleEntry], sheet: [List<List<u8>>]) -> Bool {
  any top in 0..sheet.size {
    are_blank_above(sheet, top) and is_one_line(sheet[top]) and any columns: Columns {
      are_columns_of(columns, sheet[top]) and is_read_from(entries, columns, sheet[top + 1..])
    }
  }
}

spec fn are_blank_above(sheet: [List<List<u8>>], top: Int) -> Bool {
  every at in 0..min(top, sheet.size) { says_nothing(sheet[at]) and is_one_line(sheet[at]) }
}

// No cell has a line break, and there's an entry for each row that isn't blank, in order, and no
// others.
spec fn is_read_from(entries: [ScheduleEntry], columns: Columns, rows: [List<List<u8>>]) -> Bool {
  decreases rows.size

  row = rows.last() else return entries.is_empty()
  earlier = rows[..rows.size - 1]
  if not is_one_line(row) { return false }
  if says_nothing(row) { return is_read_from(entries, columns, earlier) }
  entry = entries.last() else return false
  declares(columns, row, entry) and is_read_from(entries[..entries.size - 1], columns, earlier)
}

spec fn is_one_line(row: [List<u8>]) -> Bool {
  opaque
  every cell in row { visible.is_one_line(cell) }
}

spec fn says_nothing(row: [List<u8>]) -> Bool {
  opaque
  every cell in row {
    every n in utf8_chars(cell) { is_blank_char(n) }
  }
}

spec fn are_columns_of(columns: Columns, headings: [List<u8>]) -> Bool {
  opaque
  columns.count == headings.size
    and text_at(headings, columns.label)?.trim().lower_ascii() == "label"
    and text_at(headings, columns.area)?.trim().lower_ascii() == "area_dm2"
    and text_at(headings, columns.owner)?.trim().lower_ascii() == "owner"
    and columns.is_download
      == (has_heading(headings, "plan_upload") and has_heading(headings, "schedule_upload"))
}

spec fn has_heading(headings: [List<u8>], name: Str) -> Bool {
  opaque
  any at in 0..headings.size { text_at(headings, at)?.trim().lower_ascii() == name }
}

spec fn declares(columns: Columns, row: [List<u8>], entry: ScheduleEntry) -> Bool {
  opaque
  row.size == columns.count
    and text_at(row, columns.label) is some(label)
    and labels.read(columns.meant(label)) == entry.label
    and text_at(row, columns.area) is some(area)
    and areas.read(area) == entry.area
    and text_at(row, columns.owner) is some(owner)
    and unicode.trim(columns.meant(owner)) == entry.owner
}

spec fn text_at(row: [List<u8>], at: Int) -> Str? {
  cell = try row.get(at)
  if cell.size <= Size.max_items() { cell.utf8() } else { none }
}

spec fn bytes_of(row: [Text]) -> List<List<u8>> { row.map(cell => cell.bytes) }
