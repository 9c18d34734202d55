// Compares explanations with a slow model that follows the words of README.md and NOTES.md, on
// texts of many rows.
import chains { Place, Refusal }
import random
import unicode

// A character as a person sees it, how it's drawn, and its columns. No two of these join.
data Glyph { written: Text, drawn: Text, width: Int }

fn glyphs() -> List<Glyph> {
  family = "👨\u{200d}👩\u{200d}👧"
  [
    Glyph { written: "a", drawn: "a", width: 1 },
    Glyph { written: "e\u{301}", drawn: "e\u{301}", width: 1 },
    Glyph { written: "写", drawn: "写", width: 2 },
    Glyph { written: family, drawn: family, width: 2 },
    Glyph { written: "\u{200b}", drawn: " ", width: 1 },
    Glyph { written: "\t", drawn: " ", width: 1 },
    Glyph { written: "\r", drawn: " ", width: 1 },
  ]
}

// A line feed and the text's end aren't drawn, but have room for a caret.
fn ending(written: Str) -> Glyph { Glyph { written, drawn: "", width: 1 } }

// Where a glyph is drawn, and whether it's blamed.
data Cell { glyph: Glyph, line: Int, column: Int, row: Int, is_blamed: Bool }

fn lay_out(text: [Glyph], places: [Place]) -> List<Cell> {
  var cells = List<Cell>(), offset = 0, line = 1, row = 0
  for glyph in text + [ending("")] {
    used = cells.filter(cell => cell.row == row).sum(cell => cell.glyph.width)
    if not glyph.drawn.is_empty() and used + glyph.width > 76 { row += 1 }

    column = 1 + cells.filter(cell => cell.line == line).sum(cell => cell.glyph.width)
    is_blamed = places.any(place => place.start == offset or place.start < offset < place.end)
    cells.push(Cell { glyph, line, column, row, is_blamed })
    offset += glyph.written.size
    if glyph.written == "\n" {
      line += 1
      row += 1
    }
  }

  cells
}

fn model(cells: [Cell]) -> List<Text> {
  var lines: List<Text> = ["why"]
  for row in cells.chunks_by(cell => cell.row) {
    first = row.first_where(cell => cell.is_blamed) else continue
    if row.size < cells.size { lines.push("line {first.line}, column {first.column}:") }

    marks = row.map(cell => (if cell.is_blamed { "^" } else { " " }).repeat(cell.glyph.width))
    lines.push("  " + row.map(cell => cell.glyph.drawn).join(""))
    lines.push("  " + marks.join("").trim_end())
  }

  lines
}

// Its lines are often empty, or about one or two rows long.
fn some_text(edit rng: random.Rng) -> List<Glyph> {
  kinds = glyphs()[..1 + rng.below(glyphs().size)]
  var text = List<Glyph>()
  for line in 0..=rng.below(3) {
    if line > 0 { text.push(ending("\n")) }
    size = [0, 5, 55, 74, 150][rng.below(5)] + rng.below(4)
    for _ in 0..size { text.push(kinds[rng.below(kinds.size)]) }
  }

  text
}

// They may be empty, overlap or come in any order, and many are at the text's end.
fn some_places(edit rng: random.Rng, text: [Glyph]) -> List<Place> {
  List.filled_by(1 + rng.below(3), _ => {
    start = min(rng.below(text.size + 20), text.size)
    end = min(start + [0, 1, 4, 90][rng.below(4)], text.size)
    Place {
      start: text[..start].sum(glyph => glyph.written.size),
      end: text[..end].sum(glyph => glyph.written.size),
    }
  })
}

test "an explanation fits a terminal, has each caret, and is drawn as the model says" {
  var rng = random.new(3)
  for _ in 0..2000 {
    text = some_text(edit rng)
    places = some_places(edit rng, text)
    cells = lay_out(text, places)
    blamed = cells.filter(cell => cell.is_blamed)
    refusal = Refusal { reason: :syntax, message: "why", places }
    drawn = refusal.explain(text.map(glyph => glyph.written).join(""))
    lines = drawn.split('\n').map(line => "{line}")

    expect lines.all(line => unicode.display_width(line) < 80)
    expect lines.size <= 1 + 3 * blamed.size
    expect drawn.count("^") == blamed.sum(cell => cell.glyph.width)
    expect lines == model(cells)
  }
}
