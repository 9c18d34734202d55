// Makes outside text safe to print.

// Returns the text with a space for each character that could control a terminal.
pub fn blank_controls(text: Str) -> Text {
  var blanked = ""
  for c in text.chars {
    blanked.push_char(if c.is_unsafe_to_print() { ' ' } else { c })
  }

  blanked
}
