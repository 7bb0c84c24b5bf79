// Reads the text layer export of a plan, which has a line for each lot:
//
//     LOT | Lot 1 | 45000 | M1 M2 M3 M4
//
// Those are its label, its area and its boundary marks. Nothing is checked against the marks, so
// they're kept only in the original file.
import ./areas
import ./labels
import ./lots { PlanEntry }
import ./reading { BadLine, Reading }
import ./visible

pub fn read(content: [u8]) -> Reading<PlanEntry> {
  // If the file isn't refused, no line was dropped, and no lot was made up.
  claim if result.problems.is_empty() {
    content.utf8() is some(text) and is_read_from(result.entries, lines_of(text))
  }

  reading.read_file<PlanEntry>(content, read_lines)
}

fn read_lines(text: Str, edit found: Reading<PlanEntry>) {
  claim if (old found).entries.is_empty() and found.problems.is_empty() {
    is_read_from(found.entries, lines_of(text))
  }

  var number = 0
  for line in text.trim_prefix("\u{feff}").split('\n') {
    invariant 0 <= number <= lines_of(text).size and _rest.remaining() == lines_of(text)[number..]
    invariant if (old found).entries.is_empty() and found.problems.is_empty() {
      is_read_from(found.entries, lines_of(text)[..number])
    }

    number += 1
    if is_skipped(line) { continue }
    if not found.add_line(number, () => read_lot(line)) { return }
  }
}

fn is_skipped(line: Str) -> Bool {
  claim result == says_nothing(line)

  line.is_blank() or (line.trim_start().starts_with("#") and not is_broken(line))
}

// A comment could hide a lot behind a line break.
fn is_broken(line: Str) -> Bool {
  claim result == not visible.is_one_line(line.trim())

  visible.has_line_break(line.trim())
}

fn read_lot(line: Str) -> PlanEntry {
  claim if succeeds { declares(line, result) }

  if is_broken(line) { fail BadLine { message: "Lines must end with LF or CR LF." } }
  if line.count("|") != 3 { fail not_a_lot() }
  [kind, written_label, written_area, marks] =
    line.split('|').list() else panic("it has three bars")
  if not kind.trim().equals_no_case_ascii("LOT") { fail not_a_lot() }

  label = reading.label(written_label)
  area = reading.area(written_area, label)
  if not visible.shows_something(marks) {
    fail BadLine { message: "{label} has no boundary marks." }
  }

  PlanEntry { label, area }
}

fn not_a_lot() -> BadLine {
  BadLine { message: "The line must be LOT | label | area | marks." }
}

spec fn lines_of(text: Str) -> List<List<u8>> {
  claim every line in result { line.size <= text.size }

  text.trim_prefix("\u{feff}").bytes.parts('\n')
}

// There's an entry for each line that isn't blank or a comment, in order, and no others.
spec fn is_read_from(entries: [PlanEntry], lines: [List<u8>]) -> Bool {
  meant = lines.filter(line => not says_nothing(line))
  entries.size == meant.size and every at, line in meant { declares(line, entries[at]) }
}

spec fn says_nothing(line: [u8]) -> Bool {
  opaque
  every n in utf8_chars(line) { is_blank_char(n) }
    or (line.trim_start().starts_with("#") and visible.is_one_line(line.trim()))
}

spec fn declares(line: [u8], entry: PlanEntry) -> Bool {
  opaque
  fields = line.parts('|')
  fields.size == 4
    and fields[1].size <= Size.max_items()
    and fields[2].size <= Size.max_items()
    and fields[1].utf8() is some(label)
    and labels.read(label) == entry.label
    and fields[2].utf8() is some(area)
    and areas.read(area) == entry.area
}
