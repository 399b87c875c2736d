// Lays out a table as plain text, with its columns in order from the left in any script.
import unicode

const left_to_right_mark = "\u{200e}"
const first_strong_isolate = "\u{2068}"
const pop_isolate = "\u{2069}"

// The first column has names, and the rest have numbers. This can't be left to
// `unicode.format_table`, which takes direction marks out.
pub fn aligned(rows: [List<Text>]) -> Text {
  var widths = List.filled(rows[0].size, 0)
  for row in rows {
    for at, cell in row { widths[at] = max(widths[at], unicode.display_width(cell)) }
  }

  var lines = ""
  for row in rows {
    for at, cell in row {
      padding = " ".repeat(widths[at] - unicode.display_width(cell))
      lines.add(if at == 0 { isolated(cell) + padding } else { "  {padding}{isolated(cell)}" })
    }

    lines.add("\n")
  }

  lines
}

// The isolate lets a name run its own way without taking its neighbors along. The marks around it
// give the line its direction, and hold the columns on a display that predates isolates. A name
// can't undo either, since one with marks of its own is refused.
fn isolated(cell: Str) -> Text {
  if not cell.chars.any(char => is_in_right_to_left_block(char)) { return cell }

  "{left_to_right_mark}{first_strong_isolate}{cell}{pop_isolate}{left_to_right_mark}"
}

// Unicode keeps these ranges for the scripts that run from right to left, and for their digits.
fn is_in_right_to_left_block(char: Char) -> Bool {
  Int(char) is 0x590..=0x8ff | 0xfb1d..=0xfdff | 0xfe70..=0xfefe | 0x10800..=0x10fff
    | 0x1e800..=0x1efff
}
