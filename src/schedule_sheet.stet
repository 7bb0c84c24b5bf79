// Reads a lot schedule, which is CSV with the columns label, area_dm2 and owner.
import csv
import unicode
import ./lots { ScheduleEntry }
import ./reading { BadLine, Problem, Reading }
import ./visible

const max_columns = 200
const max_owner_bytes = 1_000

const one_line_advice =
  "Put each row on one line, ending in LF or CR LF. A stray quote or ditto mark may be the cause."

// Where each column is, and how many the heading row has.
data Columns { label: Size, area: Size, owner: Size, count: Size }

pub fn read(content: [u8]) -> Reading<ScheduleEntry> {
  claim every entry in result.entries { visible.is_plain_line(entry.owner) }

  reading.read_file<ScheduleEntry>(content, (text, found) => {
    // `named_reader` would give up at the first row that has the wrong number of cells.
    var rows = csv.reader(text, ',')
    rows.max_cells = max_columns

    // Once the quoting is broken, there's no telling where later rows begin. The failure's own line
    // may be far below the quote that caused it, so this gives the row's.
    read_rows(edit rows, edit found) catch e {
      message = "This isn't CSV: {e.kind.message()}. {one_line_advice}"
      found.problems.push(Problem { line: rows.line, message })
    }
  })
}

fn read_rows(edit rows: csv.Reader, edit found: Reading<ScheduleEntry>) {
  if not rows.next() { return }
  columns = read_headings(rows.row) catch bad {
    found.problems.push(Problem { line: rows.line, message: bad.message })
    return
  }

  while rows.next() {
    if is_skipped(rows.row) { continue }
    if not found.add_line(rows.line, () => read_lot(rows.row, columns)) { return }
  }
}

// Spreadsheets export a blank row as ",,".
fn is_skipped(row: [Text]) -> Bool { row.all(cell => cell.is_blank()) and not is_broken(row) }

// CSV lets a cell have several lines, so two stray quotes would swallow the rows between them.
fn is_broken(row: [Text]) -> Bool { row.any(cell => cell.chars.any(visible.is_line_break)) }

fn broken_row() -> BadLine {
  BadLine { message: "A cell has a line break. {one_line_advice}" }
}

fn read_headings(row: [Text]) -> Columns {
  if is_broken(row) { fail broken_row() }
  find_columns(row) else fail BadLine {
    message: "The first row must have the headings label, area_dm2 and owner, once each.",
  }
}

fn find_columns(row: [Text]) -> Columns? {
  headings = row.map(cell => cell.trim().lower_ascii())
  Columns {
    label: try only_position(headings, "label"),
    area: try only_position(headings, "area_dm2"),
    owner: try only_position(headings, "owner"),
    count: row.size,
  }
}

fn only_position(headings: [Text], name: Str) -> Size? {
  if headings.count(heading => heading == name) == 1 { headings.find(name) } else { none }
}

fn read_lot(row: [Text], columns: Columns) -> ScheduleEntry {
  if is_broken(row) { fail broken_row() }

  // An extra cell may be the second half of an owner such as Smith, J.
  if row.size != columns.count {
    fail BadLine { message: "The row must have {columns.count} cells, and has {row.size}." }
  }

  label = reading.label(row[columns.label])
  area = reading.area(row[columns.area], label)
  ScheduleEntry { label, area, owner: read_owner(row[columns.owner], label) }
}

fn read_owner(written: Str, lot: Str) -> Text {
  owner = unicode.trim(written)
  if owner.size > max_owner_bytes {
    fail BadLine {
      message: "The owner of {lot} must be 1 to {max_owner_bytes} bytes of visible text.",
    }
  }

  if not visible.shows_letter_or_digit(owner) {
    fail BadLine {
      message: "The owner of {lot} needs a letter or a digit. Write the name out, not a ditto mark.",
    }
  }

  if not visible.is_plain(owner) {
    fail BadLine {
      message: "The owner of {lot} has a control character or a direction override. Type it afresh.",
    }
  }

  owner
}
