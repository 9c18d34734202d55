// Reads a chain string as it's written, without looking at a catalog.
//
//     text     = chain { ";" chain } [ ";" ]
//     chain    = call { "," call }
//     call     = { label } name [ "=" argument { ":" argument } ] { label }
//     argument = [ name "=" ] value
//     label    = "[" word "]"
import scan { Scanner }
import ./refusal { Place, Refusal }

// A name, a label or a value. Its place includes any brackets and quotes, and its text doesn't.
pub data Word { text: Text, place: Place }

// An argument with no name is positional.
pub data Argument { name: Word?, value: Word, place: Place }

// One use of a stage.
pub data Call {
  name: Word,
  arguments: List<Argument>,
  input_labels: List<Word>,
  output_labels: List<Word>,
  follows_comma: Bool,
}

const spaces = ascii_set_where(c => c.is_space())
const name_bytes = ascii_set_where(c => c.is_letter() or c.is_digit() or c is '_' | '-' | '.')

// A label can't hold a separator or a space, so that a missing "]" is reported where it happens.
const label_ends = ascii_set_where(c => c.is_space() or c is '[' | ']' | ',' | ';')

// Returns whether a chain string can spell this as the name of a stage or an option.
pub fn is_name(text: Str) -> Bool {
  not text.is_empty() and text.bytes.all(c => name_bytes.has(c))
}

// Returns the calls of all the chains, in the order that they're written.
pub fn read_calls(text: Str) -> List<Call> {
  var input = scan.new(text), calls = List<Call>(), follows_comma = false
  loop {
    calls.push(read_call(edit input, follows_comma))
    follows_comma = input.eat_token(",")
    if follows_comma { continue }

    has_semicolon = input.eat_token(";")
    if input.skip_to_token() is none { return calls }
    if not has_semicolon { fail expected(input, "',' or ';' before another stage") }
  }
}

fn read_call(edit input: Scanner, follows_comma: Bool) -> Call {
  claim input.remaining() <= old input.remaining()

  input_labels = read_labels(edit input)
  name = read_name(edit input) else fail expected(input, "a stage's name")

  var arguments = List<Argument>()
  if input.eat_token("=") {
    arguments.push(read_argument(edit input))
    while input.eat_token(":") { arguments.push(read_argument(edit input)) }
  }

  Call { name, arguments, input_labels, output_labels: read_labels(edit input), follows_comma }
}

fn read_name(edit input: Scanner) -> Word? {
  claim input.remaining() <= old input.remaining()

  start = token_start(edit input)
  text: Text = input.eat_while(name_bytes)
  if text.is_empty() { return none }
  Word { text, place: Place { start, end: input.offset() } }
}

fn read_labels(edit input: Scanner) -> List<Word> {
  claim input.remaining() <= old input.remaining()

  var labels = List<Word>()
  loop {
    start = token_start(edit input)
    if not input.eat("[") { return labels }

    _ = input.skip_to_token()
    text: Text = input.eat_until_one_of(label_ends)
    if text.is_empty() { fail expected(input, "a label") }
    if not input.eat_token("]") { fail expected(input, "']'") }
    labels.push(Word { text, place: Place { start, end: input.offset() } })
  }
}

fn read_argument(edit input: Scanner) -> Argument {
  claim input.remaining() <= old input.remaining()

  start = token_start(edit input)

  // Only the "=" after a word tells an option's name from a value.
  var ahead = copy input, name: Word? = none
  if read_name(edit ahead) is some(word) and ahead.eat_token("=") {
    name = word
    input = ahead
  }

  value = read_value(edit input)
  Argument { name, place: Place { start, end: value.place.end }, value }
}

// A value is any mix of plain characters, 'quoted runs' and characters escaped by a backslash.
// Plain whitespace at either end isn't part of it.
fn read_value(edit input: Scanner) -> Word {
  claim input.remaining() <= old input.remaining()

  start = token_start(edit input)
  var text = "", end = start
  loop {
    gap: Text = input.eat_while(spaces)
    at = input.offset()
    c = input.peek() else break
    if c is ':' | ',' | ';' | '[' | ']' { break }

    _ = input.next()
    text.add(gap)
    match c {
      '\'' => {
        text.add(input.eat_until('\''))
        if not input.eat("'") {
          fail mistake(at, input.offset(), "this quote is never closed")
        }
      }
      '\\' => {
        escaped = input.next() else fail expected(input, "a character after the backslash")
        text.push_char(escaped)
      }
      else => text.push_char(c)
    }

    end = input.offset()
  }

  // An empty value has to be written '', since a bare one is more likely an unset shell variable.
  if end == start { fail expected(input, "a value") }
  Word { text, place: Place { start, end } }
}

// Nothing is special between quotes, so only a quote has to be taken outside them and escaped.
pub fn quote(value: Str) -> Text { "'{value.replace("'", `'\''`)}'" }

// Skips whitespace, and returns the offset of what follows it.
fn token_start(edit input: Scanner) -> Size {
  claim input.remaining() <= old input.remaining()

  _ = input.skip_to_token()
  input.offset()
}

// Blames the next character, or the end of the text.
fn expected(input: Scanner, wanted: Str) -> Refusal {
  start = input.offset()
  mistake(start, start + (input.peek()?.utf8_size() else 0), "expected {wanted}")
}

fn mistake(start: Size, end: Size, take message: Text) -> Refusal {
  Refusal { reason: :syntax, message, places: [Place { start, end }] }
}
