// Compares the reader with a state machine for README.md's syntax, on every short text.
import /src/syntax

// "a" stands for the characters of a name, and "(" for those that are never special.
const alphabet = "a([],;=:'\"\\ \n"

// What has just been read.
type State =
  | start_of_call
  | input_bracket
  | input_label
  | input_label_and_space
  | name
  | name_and_space
  | start_of_argument
  | word
  | word_and_space
  | word_and_break
  | start_of_value
  | value
  | value_and_break
  | quoted
  | closed
  | closed_and_space
  | closed_and_backslash
  | backslash
  | escaped_quote
  | output_bracket
  | output_label
  | output_label_and_space
  | end_of_call
  | semicolon

// The first row that matches wins.
table step(state: State, c: u8) -> State? {
  :word or :word_and_space                 | '\n'                         => :word_and_break
  :value or :escaped_quote                 | '\n'                         => :value_and_break
  _                                        | '\n'                         => step(state, ' ')
  :start_of_call or :semicolon             | ' '                          => state
  :start_of_call or :semicolon             | '['                          => :input_bracket
  :start_of_call or :semicolon or :name    | 'a'                          => :name
  :start_of_call or :semicolon             | _                            => none
  :input_bracket or :output_bracket        | ' '                          => state
  :input_label or :input_label_and_space   | ' '                          => :input_label_and_space
  :input_label or :input_label_and_space   | ']'                          => :start_of_call
  :output_label or :output_label_and_space | ' '                          => :output_label_and_space
  :output_label or :output_label_and_space | ']'                          => :end_of_call
  :input_label_and_space or :output_label_and_space | _                   => none
  :input_bracket or :input_label           | '[' or ']' or ',' or ';'     => none
  :output_bracket or :output_label         | '[' or ']' or ',' or ';'     => none
  :input_bracket or :input_label           | _                            => :input_label
  :output_bracket or :output_label         | _                            => :output_label
  :quoted                                  | '\''                         => :closed
  :quoted                                  | _                            => :quoted
  :backslash or :closed_and_backslash      | '\''                         => :escaped_quote
  :closed_and_backslash                    | _                            => none
  :backslash                               | 'a' or '('                   => none
  :backslash                               | _                            => :value
  :start_of_argument or :start_of_value    | ' '                          => state
  :start_of_argument or :start_of_value    | '[' or ',' or ';' or ':'     => none
  :start_of_argument or :start_of_value    | '"'                          => none
  _                                        | ']'                          => none
  _                                        | '['                          => :output_bracket
  _                                        | ','                          => :start_of_call
  _                                        | ';'                          => :semicolon
  :end_of_call                             | ' '                          => state
  :name or :name_and_space                 | ' '                          => :name_and_space
  :name or :name_and_space                 | '='                          => :start_of_argument
  :name or :name_and_space or :end_of_call | _                            => none
  :start_of_argument or :word              | 'a'                          => :word
  :word or :word_and_space                 | ' '                          => :word_and_space
  :word or :word_and_space or :word_and_break | '='                       => :start_of_value
  _                                        | ':'                          => :start_of_argument
  :word_and_break or :value_and_break      | ' '                          => state
  :closed or :closed_and_space             | ' '                          => :closed_and_space
  :closed                                  | '\\'                         => :closed_and_backslash
  :word_and_break or :value_and_break or :closed or :closed_and_space | _ => none
  :start_of_argument or :start_of_value or :escaped_quote | '\''          => :quoted
  _                                        | '\''                         => none
  _                                        | '\\'                         => :backslash
  _                                        | _                            => :value
}

fn may_end(state: State) -> Bool {
  state is :name | :name_and_space | :end_of_call | :semicolon
    or state is :word | :word_and_space | :word_and_break | :value | :value_and_break
    or state is :closed | :closed_and_space | :escaped_quote
}

// Returns the offset that's blamed if c can't follow the text. That's c's own, unless c shows that
// an earlier character was a mistake.
fn blamed(text: Str, state: State, c: u8) -> Size? {
  match state {
    :backslash => text.find_last('\\')
    :closed_and_backslash => text.find_last('\'')
    :closed | :closed_and_space if c != ']' => text.find_last('\'')
    :word_and_break | :value_and_break if c != ']' => first_trailing_break(text)
    else => text.size
  }
}

// One that's escaped is part of the value, and so isn't trailing.
fn first_trailing_break(text: Str) -> Size? {
  for at in text.trim_end().size..text.size {
    if text[at] == '\n' and state_after(text[..at]) is not :backslash { return at }
  }

  none
}

fn state_after(text: Str) -> State {
  var state = State.start_of_call
  for c in text.bytes {
    state = step(state, c) else panic("this begins a valid text")
  }

  state
}

// Checks the text, and all that follow from it by adding up to `more` characters.
fn explore(text: Str, state: State, more: Int) {
  if may_end(state) {
    expect syntax.read_calls(text) succeeds
  } else if state is :closed_and_backslash {
    expect syntax.read_calls(text) fails refusal
      and refusal.places.map(place => (place.start, place.end)) == [(text.size - 2, text.size - 1)]
  } else {
    expect syntax.read_calls(text) fails refusal
      and refusal.places is [place]
      and place.end == text.size
      and if state is :quoted { text[place.start] == '\'' } else { place.start == text.size }
  }

  if more == 0 { return }

  for c in alphabet.bytes {
    longer = "{text}{Char(c)}"
    if step(state, c) is some(next) {
      explore(longer, next, more - 1)
    } else {
      expect syntax.read_calls("{longer}a]a") fails refusal
        and refusal.places is [place]
        and place.start == blamed(text, state, c)
        and place.end == place.start + 1
    }
  }
}

test "a text is read, or refused at the first character that can't be there" {
  text = each("", "[a]", "a=", "a=a=", "a=a:", "a[a]", "a;", "a='a'")
  explore(text, state_after(text), 5)
}
