// What's wrong with a chain string, and where.
import unicode
import ./terminal

// A stretch of the chain string, as byte offsets. The end is just past its last byte.
pub data Place { start: Size, end: Size } where start <= end

pub type Reason =
  | syntax
  | unknown_stage
  | unknown_option
  | too_many_options
  | positional_after_named
  | option_given_twice
  | missing_option
  | bad_value
  | too_many_ports
  | too_many_labels
  | label_produced_twice
  | label_consumed_twice
  | incompatible_types
  | stage_loop
  | label_on_wrong_side
  | incompatible_entry
  | single_use_shared
  | unattached_port
  | unused_entry

// The reason is for programs, and the message is for the person who wrote the text. It keeps any
// control characters that were written, but a refusal prints them as spaces.
pub data Refusal { reason: Reason, message: Text, places: List<Place> }

pub Refusal is Shown {
  fn text(self) -> Text {
    offsets = @places.map(place => "{place.start}").join(", ")
    noun = if @places.size == 1 { "offset" } else { "offsets" }
    "{terminal.blank_controls(@message)} (at {noun} {offsets})"
  }
}

// With its indent, and a caret past its end, a row this wide fits a terminal of 80 columns.
const max_row_width = 76

// Returns lines for a terminal: the message, and then the chain string that was refused, with
// carets under the places involved. A text that has line feeds or is too wide is cut into rows, and
// only those with a caret are drawn, each under its line and column. Other control characters are
// shown as spaces, and so is anything in the chain string that would take no room. It panics if a
// place isn't inside the text, which can't happen if that's the text that was refused.
pub fn Refusal.explain(self, text: Str) -> Text {
  // The extra item is for a mistake at the very end.
  var is_blamed = List.filled(text.size + 1, false)
  for place in @places {
    // This isn't a `require`, since an importer would be asked to prove that, and can't.
    if place.end > text.size { panic("explain needs the text that was refused") }
    for at in place.start..max(place.end, place.start + 1) { is_blamed[at] = true }
  }

  rows = cut_into_rows(text, is_blamed)
  var drawn = terminal.blank_controls(@message)
  for row in rows {
    if rows.size > 1 {
      first_caret = row.carets.find('^') else continue
      drawn.add("\nline {row.line}, column {row.column + first_caret}:")
    }

    drawn.add("\n  {row.shown}\n  {row.carets.trim_end()}")
  }

  drawn
}

// Part of a line, which begins at this column. The carets have a ^ or a space for each column.
type Row { line: Int, column: Int, shown: Text = "", carets: Text = "" }

fn cut_into_rows(text: Str, is_blamed: [Bool]) -> List<Row> {
  var rows = List<Row>(), start = 0
  for index, line in text.split('\n').list() {
    var row = Row { line: index + 1, column: 1 }
    for grapheme in unicode.graphemes(line) {
      shown = visible(grapheme)
      width = unicode.display_width(shown)
      if row.carets.size + width > max_row_width {
        next = Row { line: row.line, column: row.column + row.carets.size }
        rows.push(replace(edit row, next))
      }

      end = start + grapheme.size
      mark = if is_blamed[start..end].has(true) { "^" } else { " " }
      row.shown.add(shown)
      row.carets.add(mark.repeat(width))
      start = end
    }

    // This is the line feed, or the text's end.
    if is_blamed[start] { row.carets.add("^") }
    rows.push(row)
    start += 1
  }

  rows
}

// A grapheme needs at least one column, or no caret could go under it.
fn visible(grapheme: Str) -> Text {
  shown = terminal.blank_controls(grapheme)
  if unicode.display_width(shown) == 0 { " " } else { shown }
}
