// What `explain` draws, as a caller sees it. explaining_model.tests compares it with a slow model.
import chains { Declaration, Entry, Place, Refusal }
import sim
import tasks
import unicode
import /src/sample { Piece }

fn explained(text: Str) -> List<Text> {
  _ = chains.parse(sample.studio(), text) catch refusal {
    return refusal.explain(text).lines().map(line => "{line}")
  }

  []
}

expect explained("split[a][b];[b]blur[a]")
  == ["[a] is produced more than once", "  split[a][b];[b]blur[a]", "       ^^^           ^^^"]

expect explained("blur[a];[a][a]mix")
  == ["[a] can only feed one input", "  blur[a];[a][a]mix", "          ^^^^^^"]

expect explained("blur,") == ["expected a stage's name", "  blur,", "       ^"]

test "an unused entry is underlined at the end of the text" {
  declared = Declaration.new(["in", "logo"].map(name => Entry { name, type: "image" }))
  expect chains.parse(sample.studio(), "blur", declared: declared) fails refusal
    and refusal.explain("blur") == "the required input [logo] isn't used\n  blur\n      ^"
}

// Of a text with several rows, only those that have a caret are drawn.
expect explained("split[a][b];\nblur;\n[b]blur[a]") == [
  "[a] is produced more than once",
  "line 1, column 6:",
  "  split[a][b];",
  "       ^^^",
  "line 3, column 8:",
  "  [b]blur[a]",
  "         ^^^",
]

expect explained("split[a][b];blur;[b]blur[a]")[1..]
  == ["  split[a][b];blur;[b]blur[a]", "       ^^^                ^^^"]

expect explained("blur,".repeat(100_000) + "blru") == [
  "there's no stage named blru",
  "line 1, column 500001:",
  "  r," + "blur,".repeat(14) + "blru",
  " ".repeat(74) + "^^^^",
]

// A mistake at a line feed, or at the text's end, is just past its line's last character.
expect explained("title=Hello\nblur=2")[1..]
  == ["line 1, column 12:", "  title=Hello", "             ^"]

expect explained("blur,\nblur,")[1..] == ["line 2, column 6:", "  blur,", "       ^"]
expect explained("blur,\n")[1..] == ["line 2, column 1:", "  ", "  ^"]

test "a text of 76 columns is drawn whole, and one of 77 is cut" {
  text = " ".repeat(71) + "blur,"
  expect explained(text)[1..] == ["  {text}", " ".repeat(78) + "^"]
  expect explained(" {text}")[1..] == ["line 1, column 78:", "  ,", "   ^"]
}

expect explained(" ".repeat(74) + "blru") == [
  "there's no stage named blru",
  "line 1, column 75:",
  " ".repeat(76) + "bl",
  " ".repeat(76) + "^^",
  "line 1, column 77:",
  "  ru",
  "  ^^",
]

expect explained("blur,\r\nblru")[1..] == ["line 2, column 1:", "  blru", "  ^^^^"]

test "a character that's wider than a row has one to itself" {
  wide = "\u{1100}".repeat(40)
  before = each("", "a")
  place = Place { start: before.size, end: before.size + wide.size }
  expect Refusal { reason: :syntax, message: "why", places: [place] }.explain(
    before + wide + before
  ) == "why\nline 1, column {before.size + 1}:\n  {wide}\n  {"^".repeat(80)}"
}

// The carets line up under wide characters, and nothing in the text can control the terminal.
expect explained("[写真]blur,\r\techo")
  == ["blur gives image, but echo takes sound", "  [写真]blur,  echo", "        ^^^^   ^^^^"]

expect explained("[\u{1b}c]camera")
  == ["camera has 0 inputs, so there's no port for [ c]", "  [ c]camera", "  ^^^^"]

test "the carets line up after an emoji that's made of several characters" {
  emoji = each("❤\u{fe0f}", "👍🏽", "👨\u{200d}👩\u{200d}👧", "🇩🇪")
  expect explained("[{emoji}]blur,echo")[2] == "      ^^^^ ^^^^"
  expect explained("[{emoji}]camera")[2] == "  ^^^^"
}

test "a mistake that takes no room is shown as a space, with a caret" {
  unseen = each("\u{feff}", "\u{200b}", "\u{2060}")
  expect explained("{unseen}blur") == ["expected a stage's name", "   blur", "  ^"]
  expect explained("blur={unseen},blur")[1..] == ["  blur= ,blur", "       ^"]
}

// An accent has no column of its own, unless there's nothing for it to go on.
expect explained("blur\u{301}")[1..] == ["  blur\u{301}", "     ^"]
expect explained("\u{301}blur")[1..] == ["   blur", "  ^"]

test "a place that's outside the text is the caller's mistake" {
  refusal = Refusal { reason: :syntax, message: "", places: [Place { start: 2, end: 5 }] }
  sim.allow_panics(1)
  expect tasks.isolated(() => refusal.explain("blur")) fails _
}

// Returns each row that's drawn, and its carets. There's just one, or else each has a heading.
fn rows_of(lines: [Text]) -> List<(Text, Text)> {
  if lines is [_, row, carets] { return [(row, carets)] }

  expect lines.size > 3
  lines[1..].chunks(3).map(group => {
    [heading, row, carets] = group else panic("a row takes three lines")
    expect heading.starts_with("line ")
    (copy row, copy carets)
  })
}

const chain_parts: List<Text> = [
  "blur",
  "mix",
  "split",
  "echo",
  "[a]",
  "[é]",
  ",",
  ";",
  "=",
  ":",
  "count=",
  "3",
  "'",
  `\`,
  " ",
  "写",
]

test "whatever is refused can be explained" (pieces: List<Piece>) {
  text = each("", "blur", "[a]mix=") + sample.text_of(chain_parts, pieces)
  lines = explained(text)
  expect lines.is_empty() or rows_of(lines).all(((_, carets)) => carets.has('^'))
}

// Blames the middle one of three parts of a text, which is found again by the brackets around it.
fn expect_underlined(before: Str, blamed: Str, after: Str) {
  start = before.size + 1
  place = Place { start, end: start + blamed.size }
  drawn =
    Refusal { reason: :syntax, message: "", places: [place] }.explain("{before}<{blamed}>{after}")

  for (row, carets) in rows_of(drawn.lines().map(line => "{line}")) {
    expect not row.char_list().any(c => c.is_unsafe_to_print())

    // There's a caret under all that's blamed. An accent is drawn on a bracket, so that may have
    // one.
    first = carets.find('^') else panic("nothing is underlined in {drawn}")
    if row.has('<') {
      left = unicode.display_width(row.cut('<').0)
      expect left <= first <= left + 1
    } else {
      expect first == 2
    }

    right = unicode.display_width(row.cut('>').0)
    expect right <= carets.size <= right + 1
    expect carets[first..] == "^".repeat(carets.size - first)
  }
}

test "any character that's blamed is underlined" {
  set_time_limit(120s)
  for code in 0..=0x10_ffff {
    if Char.of(u32(code)) is some(c) and c is not '<' | '>' { expect_underlined("", "{c}", "") }
  }
}

// Characters that join, or that aren't one column wide.
const odd_chars: List<Text> = [
  "a",
  "写",
  "❤",
  "👩",
  "🏽",
  "🇩",
  "\u{fe0f}",
  "\u{200d}",
  "\u{200b}",
  "\u{301}",
  "\r",
  "\n",
]

test "the carets are under what's blamed, whatever is around it" (
  before: List<Piece>,
  first: Piece,
  rest: List<Piece>,
  after: List<Piece>,
) {
  expect_underlined(
    sample.text_of(odd_chars, before),
    sample.text_of(odd_chars, [first] + rest),
    sample.text_of(odd_chars, after),
  )
}
