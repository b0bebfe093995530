// Lays out a table whose cells each say which column they're in.
import unicode { Align }

pub data Cell { heading: Text, align: Align, text: Text }
pub type Row = List<Cell>

pub fn words(heading: Str, take text: Text) -> Cell { Cell { heading, align: :left, text } }

pub fn figure(heading: Str, take text: Text) -> Cell { Cell { heading, align: :right, text } }

fn headings(row: Row) -> List<Text> { row.map(cell => cell.heading) }

fn texts(row: Row) -> List<Text> { row.map(cell => cell.text) }

// Returns a line of headings, and then a line for each row.
pub fn format(rows: [Row]) -> Text {
  require not rows.is_empty() and rows.all(row => has_same_columns(row, rows[0]))
  claim last unicode.format_table returned text and text == result
  claim before unicode.format_table(lines) {
    lines.size == rows.size + 1
      and lines[0] == headings(rows[0])
      and every i, row in rows { lines[i + 1] == texts(row) }
  }

  lines = [headings(rows[0])] + rows.map(row => texts(row))
  unicode.format_table(lines, rows[0].map(cell => cell.align))
}

fn has_same_columns(row: Row, other: Row) -> Bool {
  row.size == other.size and every i, cell in row { cell.heading == other[i].heading }
}

test "words go on the left of their column, and figures on the right" {
  rows: List<Row> = [
    [words("Tank", "Small"), figure("kg", "9"), words("Verdict", "light")],
    [words("Tank", "Big"), figure("kg", "400"), words("Verdict", "heavy")],
  ]
  expect format(rows) == "Tank    kg  Verdict\nSmall    9  light\nBig    400  heavy\n"
}
