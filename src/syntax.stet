// Reads a chain string as it's written, without looking at a catalog.
//
//     text     = chain { ";" chain } [ ";" ]
//     chain    = call { "," call }
//     call     = { label } name [ "=" argument { ":" argument } ] { label }
//     argument = [ name "=" ] value
//     label    = "[" word "]"
//     value    = run { "\'" run }
//     run      = quoted | bare
//     quoted   = "'" { any character but "'" } "'"
//     bare     = { plain | "\" escapable }
//
// A plain character is anything but a line break or one of : , ; [ ] ' \. Spaces may go between
// tokens. A value is one token, without the bare spaces at its ends, and it can't be empty or begin
// with a double quote.
import scan { Scanner }
import ./refusal { Place, Refusal }

// A name, a label or a value. Its place includes any brackets and quotes, and its text doesn't.
pub data Word { text: Text, place: Place }

// An argument with no name is positional.
pub data Argument { name: Word?, value: Word, place: Place }

// One use of a stage.
pub data Call {
  name: Word,
  arguments: List<Argument>,
  input_labels: List<Word>,
  output_labels: List<Word>,
  follows_comma: Bool,
}

const spaces = ascii_set_where(c => c.is_space())
const blanks = ascii_set(" \t\u{c}")
const value_ends = ascii_set(":,;[]")
const escaped_quote = `\'`
const escapable = ascii_set_where(c => c.is_space() or `:,;[]='"\`.bytes.has(c))
const name_bytes = ascii_set_where(c => c.is_letter() or c.is_digit() or c is '_' | '-' | '.')

// A label can't hold a separator or a space, so that a missing "]" is reported where it happens.
const label_ends = ascii_set_where(c => c.is_space() or c is '[' | ']' | ',' | ';')

// Returns whether a chain string can spell this as the name of a stage or an option.
pub fn is_name(text: Str) -> Bool {
  not text.is_empty() and text.bytes.all(c => name_bytes.has(c))
}

// Returns whether a chain string can spell this as a label.
pub fn is_label(text: Str) -> Bool {
  claim result == is_spellable(text)

  not text.is_empty() and not text.bytes.any(c => label_ends.has(c))
}

// Returns the calls of all the chains, in the order that they're written.
pub fn read_calls(text: Str) -> List<Call> {
  claim if succeeds {
    every call in result { is_call_in(text, call) }
  }

  claim if succeeds { are_in_text_order(result) }
  claim if fails refusal { is_mistake_in(text, refusal) }

  var input = scan.new(text), calls = List<Call>(), follows_comma = false
  loop {
    invariant is_reading(input, text)
    invariant every call in calls {
      is_call_in(text, call) and call.name.place.start < input.offset()
    }

    calls.push(read_call(edit input, follows_comma))
    follows_comma = eat_token(edit input, ",")
    if follows_comma { continue }

    has_semicolon = eat_token(edit input, ";")
    if token_start(edit input) == text.size { return calls }
    if not has_semicolon { fail expected(input, "',' or ';' before another stage") }
  }
}

fn read_call(edit input: Scanner, follows_comma: Bool) -> Call {
  proved require is_reading(input, input.text)
  claim is_reading(input, old input.text) and input.offset() >= old input.offset()
  claim if fails refusal { is_mistake_in(input.text, refusal) }
  claim if succeeds { is_call_in(input.text, result) }
  claim if succeeds {
    old input.offset() <= result.name.place.start < input.offset()
  }

  input_labels = read_labels(edit input)
  name = read_name(edit input) else fail expected(input, "a stage's name")

  var arguments = List<Argument>()
  if eat_token(edit input, "=") {
    arguments.push(read_argument(edit input))
    while eat_token(edit input, ":") {
      // This one keeps the proof quick.
      invariant is_reading(input, old input.text) and name.place.start < input.offset()
      invariant every argument in arguments { is_argument_in(input.text, argument) }

      arguments.push(read_argument(edit input))
    }
  }

  Call { name, arguments, input_labels, output_labels: read_labels(edit input), follows_comma }
}

fn read_name(edit input: Scanner) -> Word? {
  proved require is_reading(input, input.text)
  claim is_reading(input, old input.text) and input.offset() >= old input.offset()
  claim if result is some(name) {
    is_name_in(input.text, name) and old input.offset() <= name.place.start < input.offset()
  }

  start = token_start(edit input)
  text: Text = input.eat_while(name_bytes)
  if text.is_empty() { return none }
  Word { text, place: Place { start, end: input.offset() } }
}

fn read_labels(edit input: Scanner) -> List<Word> {
  proved require is_reading(input, input.text)
  claim is_reading(input, old input.text) and input.offset() >= old input.offset()
  claim if fails refusal { is_mistake_in(input.text, refusal) }
  claim if succeeds {
    every label in result { is_label_in(input.text, label) }
  }

  var labels = List<Word>()
  loop {
    invariant is_reading(input, old input.text)
    invariant every label in labels { is_label_in(input.text, label) }

    start = token_start(edit input)
    if not input.eat("[") { return labels }

    // The prover follows the scanner one move at a time.
    prove is_reading(input, old input.text)
    _ = input.skip_to_token()
    prove is_reading(input, old input.text)
    text: Text = input.eat_until_one_of(label_ends)
    prove is_reading(input, old input.text)
    if text.is_empty() { fail expected(input, "a label") }
    if not eat_token(edit input, "]") { fail expected(input, "']'") }
    labels.push(Word { text, place: Place { start, end: input.offset() } })
  }
}

fn read_argument(edit input: Scanner) -> Argument {
  proved require is_reading(input, input.text)
  claim if succeeds { is_argument_in(input.text, result) }
  claim is_reading(input, old input.text) and input.offset() >= old input.offset()
  claim if fails refusal { is_mistake_in(input.text, refusal) }

  start = token_start(edit input)

  // Only the "=" after a word tells an option's name from a value.
  var ahead = copy input, name: Word? = none
  if read_name(edit ahead) is some(word) and eat_token(edit ahead, "=") {
    name = word
    input = ahead
  }

  value = read_value(edit input)
  Argument { name, place: Place { start, end: value.place.end }, value }
}

// What's refused in a value could otherwise swallow the next stages or lose a character with no
// warning, as an apostrophe or a Windows path would.
fn read_value(edit input: Scanner) -> Word {
  proved require is_reading(input, input.text)
  claim if succeeds { result.place.end <= input.text.size }
  claim is_reading(input, old input.text) and input.offset() >= old input.offset()
  claim if fails refusal { is_mistake_in(input.text, refusal) }

  start = token_start(edit input)
  if input.peek_byte() == '"' { fail misplaced(start, :double_quote) }

  // An empty value has to be written '', since a bare one is more likely an unset shell variable.
  if is_at_value_end(input) { fail expected(input, "a value") }

  var text = ""
  loop {
    if input.peek_byte() == '\'' {
      read_quoted(edit input, edit text)
    } else {
      read_bare(edit input, edit text)
    }

    if not input.eat(escaped_quote) { break }
    text.push('\'')
  }

  Word { text, place: Place { start, end: input.offset() } }
}

// Reads a run from its opening quote, and adds what's between the quotes to the text.
fn read_quoted(edit input: Scanner, edit text: Text) {
  proved require is_reading(input, input.text)
  claim is_reading(input, old input.text) and input.offset() >= old input.offset()
  claim if fails refusal { is_mistake_in(input.text, refusal) }

  opened_at = input.offset()
  _ = input.eat("'")
  text.add(input.eat_until('\''))
  at = input.offset()
  if not input.eat("'") { fail mistake(opened_at, at, "this quote is never closed") }
  if not is_at_run_end(input) { fail misplaced(at, :closing_quote) }
}

// Reads a run that isn't quoted, and adds its characters to the text.
fn read_bare(edit input: Scanner, edit text: Text) {
  proved require is_reading(input, input.text)
  claim is_reading(input, old input.text) and input.offset() >= old input.offset()
  claim if fails refusal { is_mistake_in(input.text, refusal) }

  while not is_at_run_end(input) {
    at = input.offset()
    match input.next() else panic("the run hasn't ended") {
      '\'' => fail misplaced(at, :opening_quote)
      '\\' => text.push_char(read_escaped(edit input, at))
      '\n' | '\r' => fail misplaced(at, :line_break)
      ' ' | '\t' | '\u{c}' => {
        // A gap is taken whole, or is_at_run_end would look through it again for each space.
        input.skip_while(blanks)
        text.add(input.text_since(at))
      }
      c => text.push_char(c)
    }
  }
}

// Reads on from a backslash, and returns the character that it escapes.
fn read_escaped(edit input: Scanner, backslash_at: Size) -> Char {
  claim input.remaining() <= old input.remaining()

  escaped = input.peek_byte() else fail expected(input, "a character after the backslash")
  if not escapable.has(escaped) { fail misplaced(backslash_at, :backslash) }
  _ = input.next()
  Char(escaped)
}

fn is_at_run_end(input: Scanner) -> Bool {
  input.rest.starts_with(escaped_quote) or is_at_value_end(input)
}

// Only spaces come before a separator, a bracket or the text's end.
fn is_at_value_end(input: Scanner) -> Bool {
  next = input.rest.bytes.skip(0, spaces)
  next == input.rest.size or value_ends.has(input.rest[next])
}

// Nothing is special between quotes, so only a quote has to be taken outside them and escaped.
pub fn quote(value: Str) -> Text { "'{value.replace("'", `'\''`)}'" }

// The scanner's own method only claims how far it moves, and not what it has read.
fn eat_token(edit input: Scanner, token: Str) -> Bool {
  proved require is_reading(input, input.text)
  claim is_reading(input, old input.text) and input.offset() >= old input.offset()
  claim if result {
    input.offset() >= old input.offset() + token.size
      and input.text[input.offset() - token.size..input.offset()] == token
  }

  input.eat_token(token)
}

// Skips whitespace, and returns the offset of what follows it.
fn token_start(edit input: Scanner) -> Size {
  proved require is_reading(input, input.text)
  claim is_reading(input, old input.text) and input.offset() >= old input.offset()

  _ = input.skip_to_token()
  input.offset()
}

// Blames the next character, or the end of the text.
fn expected(input: Scanner, wanted: Str) -> Refusal {
  start = input.offset()
  mistake(start, start + (input.peek()?.utf8_size() else 0), "expected {wanted}")
}

// A character that can't be where it is in a value.
type Stray = opening_quote | closing_quote | double_quote | line_break | backslash

table advice(stray: Stray) -> Str {
  :opening_quote => `a quote can't open here: write \' to keep it, or quote the whole value`
  :closing_quote => `this quote closes too soon: write '\'' to keep it, or end the value here`
  :double_quote  => `double quotes don't quote: use single quotes, or write \" to keep it`
  :line_break    => "a value can't span lines: put ',' or ';' before a stage, or quote the value"
  :backslash     => `this backslash escapes nothing: write \\ to keep it, or quote the value`
}

// Each stray character takes one byte.
fn misplaced(at: Size, stray: Stray) -> Refusal { mistake(at, at + 1, advice(stray)) }

fn mistake(start: Size, end: Size, take message: Text) -> Refusal {
  Refusal { reason: :syntax, message, places: [Place { start, end }] }
}

// The claims above are written in terms of these definitions.

// What the scanner has left is the end of this text.
spec fn is_reading(input: Scanner, text: Str) -> Bool {
  input.text == text and input.rest == text[input.offset()..]
}

pub spec fn is_call_in(text: Str, call: Call) -> Bool {
  is_name_in(text, call.name)
    and (every argument in call.arguments { is_argument_in(text, argument) })
    and (every label in call.input_labels { is_label_in(text, label) })
    and every label in call.output_labels { is_label_in(text, label) }
}

pub spec fn are_in_text_order(calls: [Call]) -> Bool {
  every later, call in calls {
    every earlier in 0..later { calls[earlier].name.place.start < call.name.place.start }
  }
}

spec fn is_argument_in(text: Str, argument: Argument) -> Bool {
  argument.place.end <= text.size
    and argument.value.place.end <= text.size
    and if argument.name is some(name) { is_name_in(text, name) } else { true }
}

spec fn is_name_in(text: Str, name: Word) -> Bool {
  name.place.end <= text.size and text[name.place.start..name.place.end] == name.text
}

// Its place runs from one bracket to the other, and it holds nothing that README.md rules out.
spec fn is_label_in(text: Str, label: Word) -> Bool {
  label.place.start < label.place.end <= text.size
    and text[label.place.start] == '['
    and text[label.place.end - 1] == ']'
    and is_spellable(label.text)
}

pub spec fn is_spellable(label: Str) -> Bool {
  label.size > 0 and every c in label.bytes { not (c.is_space() or c is '[' | ']' | ',' | ';') }
}

pub spec fn is_mistake_in(text: Str, refusal: Refusal) -> Bool {
  refusal.reason == :syntax and refusal.places is [place] and place.end <= text.size
}
