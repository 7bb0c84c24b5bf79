// Reads a lot schedule, which is CSV with the columns label, area_dm2 and owner.
import csv
import unicode
import ./lots { ScheduleEntry }
import ./reading { BadLine, Problem, Reading }
import ./visible

const max_columns = 200
const max_owner_bytes = 1_000

// Where each column is, and how many the heading row has.
data Columns { label: Size, area: Size, owner: Size, count: Size }

pub fn read(content: [u8]) -> Reading<ScheduleEntry> {
  reading.read_file<ScheduleEntry>(content, (text, found) => {
    // Once the quoting is broken, there's no telling where later rows begin.
    read_rows(text, edit found) catch e {
      found.problems.push(Problem { line: e.line, message: "This isn't CSV: {e.kind.message()}." })
    }
  })
}

fn read_rows(text: Str, edit found: Reading<ScheduleEntry>) {
  // `named_reader` would give up at the first row that has the wrong number of cells.
  var rows = csv.reader(text, ',')
  rows.max_cells = max_columns
  if not rows.next() { return }
  columns = find_columns(rows.row) else {
    message = "The first row must have the headings label, area_dm2 and owner, once each."
    found.problems.push(Problem { line: rows.line, message })
    return
  }

  while rows.next() {
    if rows.row.all(cell => cell.is_blank()) { continue }  // Spreadsheets export these as ",,".
    if not found.add_line(rows.line, () => read_lot(rows.row, columns)) { return }
  }
}

fn find_columns(row: [Text]) -> Columns? {
  headings = row.map(cell => cell.trim().lower_ascii())
  Columns {
    label: try only_position(headings, "label"),
    area: try only_position(headings, "area_dm2"),
    owner: try only_position(headings, "owner"),
    count: row.size,
  }
}

fn only_position(headings: [Text], name: Str) -> Size? {
  if headings.count(heading => heading == name) == 1 { headings.find(name) } else { none }
}

fn read_lot(row: [Text], columns: Columns) -> ScheduleEntry {
  // An extra cell may be the second half of an owner such as Smith, J.
  if row.size != columns.count {
    fail BadLine { message: "The row must have {columns.count} cells, and has {row.size}." }
  }

  label = reading.label(row[columns.label])
  area = reading.area(row[columns.area], label)
  owner = unicode.trim(row[columns.owner])
  if owner.size > max_owner_bytes or not visible.shows_something(owner) {
    fail BadLine {
      message: "The owner of {label} must be 1 to {max_owner_bytes} bytes of visible text.",
    }
  }

  ScheduleEntry { label, area, owner }
}
