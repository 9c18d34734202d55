// What's wrong with a chain string, and where.

// A stretch of the chain string, as byte offsets. The end is just past its last byte.
pub data Place { start: Size, end: Size } where start <= end

pub type Reason =
  | syntax
  | unknown_stage
  | unknown_option
  | too_many_options
  | positional_after_named
  | option_given_twice
  | missing_option
  | bad_value
  | too_many_labels
  | label_produced_twice
  | label_consumed_twice
  | incompatible_types
  | stage_loop

// The reason is for programs, and the message is for the person who wrote the text.
pub data Refusal { reason: Reason, message: Text, places: List<Place> }

pub Refusal is Shown {
  fn text(self) -> Text {
    offsets = @places.map(place => "{place.start}").join(", ")
    "{@message} (at {if @places.size == 1 { "offset" } else { "offsets" }} {offsets})"
  }
}
