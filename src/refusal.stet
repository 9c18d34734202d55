// What's wrong with a chain string, and where.
import unicode

// A stretch of the chain string, as byte offsets. The end is just past its last byte.
pub data Place { start: Size, end: Size } where start <= end

pub type Reason =
  | syntax
  | unknown_stage
  | unknown_option
  | too_many_options
  | positional_after_named
  | option_given_twice
  | missing_option
  | bad_value
  | too_many_ports
  | too_many_labels
  | label_produced_twice
  | label_consumed_twice
  | incompatible_types
  | stage_loop
  | label_on_wrong_side
  | incompatible_entry
  | single_use_shared
  | unattached_port
  | unused_entry

// The reason is for programs, and the message is for the person who wrote the text. It keeps any
// control characters that were written, but a refusal prints them as spaces.
pub data Refusal { reason: Reason, message: Text, places: List<Place> }

pub Refusal is Shown {
  fn text(self) -> Text {
    offsets = @places.map(place => "{place.start}").join(", ")
    "{one_line(@message)} (at {if @places.size == 1 { "offset" } else { "offsets" }} {offsets})"
  }
}

// Returns three lines for a terminal: the message, the chain string that was refused, and carets
// under the places involved. Line breaks and other control characters are shown as spaces, and so
// is anything in the chain string that would take no room. It panics if a place isn't inside the
// text, which can't happen if that's the text that was refused.
pub fn Refusal.explain(self, text: Str) -> Text {
  // The extra item is for a mistake at the very end.
  var is_blamed = List.filled(text.size + 1, false)
  for place in @places {
    // This isn't a `require`, since an importer would be asked to prove that, and can't.
    if place.end > text.size { panic("explain needs the text that was refused") }
    for at in place.start..max(place.end, place.start + 1) { is_blamed[at] = true }
  }

  var line = "", carets = "", start = 0
  for grapheme in unicode.graphemes(text) {
    end = start + grapheme.size
    shown = visible(grapheme)
    mark = if is_blamed[start..end].has(true) { "^" } else { " " }
    line.add(shown)
    carets.add(mark.repeat(unicode.display_width(shown)))
    start = end
  }

  if is_blamed[text.size] { carets.add("^") }
  "{one_line(@message)}\n  {line}\n  {carets.trim_end()}"
}

// A grapheme needs at least one column, or no caret could go under it.
fn visible(grapheme: Str) -> Text {
  shown = one_line(grapheme)
  if unicode.display_width(shown) == 0 { " " } else { shown }
}

// Returns the text with a space for each character that could control a terminal.
pub fn one_line(text: Str) -> Text {
  var line = ""
  for c in text.chars {
    line.push_char(if c.is_unsafe_to_print() { ' ' } else { c })
  }

  line
}
