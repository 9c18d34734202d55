// Draws a chain string for a terminal, with carets under the parts that are blamed.
import unicode
import ./terminal

// With its indent, and a caret past its end, a row this wide fits a terminal of 80 columns.
const max_row_width = 76

// Adds the text and its carets below what's already drawn. If the text takes several rows, only
// those with a caret are added, each under a heading. is_blamed has an item for each of the text's
// bytes, and one more for its end.
pub fn draw(edit drawn: Text, text: Str, is_blamed: [Bool]) {
  rows = cut_into_rows(text, is_blamed)
  for row in rows {
    if rows.size > 1 {
      first_caret = row.carets.find('^') else continue
      drawn.add("\nline {row.line}, column {row.column + first_caret}:")
    }

    drawn.add("\n  {row.shown}\n  {row.carets.trim_end()}")
  }
}

// Part of a line, which begins at this column. The carets have a ^ or a space for each column.
type Row { line: Int, column: Int, shown: Text = "", carets: Text = "" }

fn cut_into_rows(text: Str, is_blamed: [Bool]) -> List<Row> {
  var rows = List<Row>(), start = 0
  for index, line in text.split('\n').list() {
    var row = Row { line: index + 1, column: 1 }
    for grapheme in unicode.graphemes(line) {
      shown = visible(grapheme)
      width = unicode.display_width(shown)
      if row.carets.size + width > max_row_width {
        next = Row { line: row.line, column: row.column + row.carets.size }
        rows.push(replace(edit row, next))
      }

      end = start + grapheme.size
      mark = if is_blamed[start..end].has(true) { "^" } else { " " }
      row.shown.add(shown)
      row.carets.add(mark.repeat(width))
      start = end
    }

    // This is the line feed, or the text's end.
    if is_blamed[start] { row.carets.add("^") }
    rows.push(row)
    start += 1
  }

  rows
}

// A grapheme needs at least one column, or no caret could go under it.
fn visible(grapheme: Str) -> Text {
  shown = terminal.blank_controls(grapheme)
  if unicode.display_width(shown) == 0 { " " } else { shown }
}
