// Lines up the cells of a table for a terminal, and makes control characters harmless.
import unicode { Align }

// A wider cell is printed whole and with no padding, so it only pushes the rest of its own row.
const widest_column = 64

type Width = Int where 0 <= it <= widest_column

// Each row is measured first, and then turned into a line.
pub type Aligner { alignments: List<Align>, widths: List<Width>, indent: Text }

pub fn Aligner.new(take alignments: List<Align>, indent: Str) -> Aligner {
  Aligner { widths: List.filled(alignments.size, 0), alignments, indent }
}

pub fn Aligner.measure(edit self, row: [Text]) {
  for column, cell in row {
    with_shown(cell, (_, width) => @widths[column] = widened(@widths[column], width))
  }
}

fn widened(column: Width, cell: Size) -> Width {
  claim if cell > 64 { result == column } else { result == max(column, cell) }

  max(column, Width.of(cell) else column)
}

pub fn Aligner.line(self, row: [Text]) -> Text {
  var out = @indent
  out.reserve(@widths.sum(width => width + 2))

  // Spaces are owed until some text follows them, so that no line ends with padding.
  var owed = 0
  for column, cell in row {
    with_shown(cell, (text, width) => {
      padding = max(@widths[column] - width, 0)
      (before, after) = if @alignments[column] is :right { (padding, 0) } else { (0, padding) }
      owed += before
      if not text.is_empty() {
        for _ in 0..owed { out.push(' ') }
        out.add(text)
        owed = 0
      }

      owed += after + 2
    })
  }

  out.push('\n')
  out
}

// Passes on the text that's printed for a cell, and its width in terminal columns.
inline fn with_shown(cell: Str, visit: fn(Str, Size)) {
  if cell.bytes.all(byte => byte is ' '..='~') { return visit(cell, cell.size) }
  if not cell.chars.any(char => char.is_unsafe_to_print()) {
    return visit(cell, unicode.display_width(cell))
  }

  // The library's own tables know which characters to replace, and which to leave out.
  safe = unicode.format_table([[cell]], []).trim_suffix("\n")
  visit(safe, unicode.display_width(safe))
}
