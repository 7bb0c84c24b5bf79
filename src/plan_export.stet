// Reads the text layer export of a plan, which has a line for each lot:
//
//     LOT | Lot 1 | 45000 | M1 M2 M3 M4
//
// Those are its label, its area and its boundary marks. Nothing is checked against the marks, so
// they're kept only in the original file.
import ./lots { PlanEntry }
import ./reading { BadLine, Reading }

pub fn read(content: [u8]) -> Reading<PlanEntry> {
  reading.read_file<PlanEntry>(content, read_lines)
}

fn read_lines(text: Str, edit found: Reading<PlanEntry>) {
  var number = 0
  for line in text.trim_prefix("\u{feff}").split('\n') {
    number += 1
    if is_skipped(line) { continue }
    if not found.add_line(number, () => read_lot(line)) { return }
  }
}

fn is_skipped(line: Str) -> Bool {
  line.is_blank() or (line.trim_start().starts_with("#") and not is_broken(line))
}

// An editor shows what follows a lone CR as a new line, so a comment could hide a lot behind one.
fn is_broken(line: Str) -> Bool { line.trim().has('\r') }

fn read_lot(line: Str) -> PlanEntry {
  if is_broken(line) { fail BadLine { message: "Lines must end with LF or CR LF." } }
  if line.count("|") != 3 { fail not_a_lot() }
  [kind, written_label, written_area, marks] =
    line.split('|').list() else panic("it has three bars")
  if not kind.trim().equals_no_case_ascii("LOT") { fail not_a_lot() }

  label = reading.label(written_label)
  area = reading.area(written_area, label)
  if marks.is_blank() { fail BadLine { message: "{label} has no boundary marks." } }
  PlanEntry { label, area }
}

fn not_a_lot() -> BadLine {
  BadLine { message: "The line must be LOT | label | area | marks." }
}
