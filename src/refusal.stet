// What's wrong with a chain string, and where.
import ./excerpt
import ./terminal

// A stretch of the chain string, as byte offsets. The end is just past its last byte.
pub data Place { start: Size, end: Size } where start <= end

pub type Reason =
  | syntax
  | unknown_stage
  | unknown_option
  | too_many_options
  | positional_after_named
  | option_given_twice
  | missing_option
  | bad_value
  | too_many_ports
  | too_many_labels
  | label_produced_twice
  | label_consumed_twice
  | incompatible_types
  | stage_loop
  | label_on_wrong_side
  | incompatible_entry
  | single_use_shared
  | unattached_port
  | unused_entry

// The reason is for programs, and the message is for the person who wrote the text. It keeps any
// control characters that were written, but a refusal prints them as spaces.
pub data Refusal { reason: Reason, message: Text, places: List<Place> }

pub Refusal is Shown {
  fn text(self) -> Text {
    offsets = @places.map(place => "{place.start}").join(", ")
    noun = if @places.size == 1 { "offset" } else { "offsets" }
    "{terminal.blank_controls(@message)} (at {noun} {offsets})"
  }
}

// Returns lines for a terminal: the message, and then the chain string that was refused, with
// carets under the places involved. A text that has line feeds or is too wide is cut into rows, and
// only those with a caret are drawn, each under its line and column. Other control characters are
// shown as spaces, and so is anything in the chain string that would take no room. It panics if a
// place isn't inside the text, which can't happen if that's the text that was refused.
pub fn Refusal.explain(self, text: Str) -> Text {
  // The extra item is for a mistake at the very end.
  var is_blamed = List.filled(text.size + 1, false)
  for place in @places {
    // This isn't a `require`, since an importer would be asked to prove that, and can't.
    if place.end > text.size { panic("explain needs the text that was refused") }
    for at in place.start..max(place.end, place.start + 1) { is_blamed[at] = true }
  }

  var explanation = terminal.blank_controls(@message)
  excerpt.draw(edit explanation, text, is_blamed)
  explanation
}
