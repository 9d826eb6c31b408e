// The events that a document arrives as.

// A document is one value. An event only borrows its text, and the validator keeps none of it.
pub type Event =
  | null
  | bool(Bool)
  | int(Int)
  | float(F64)
  | text(Str)
  // A list is open_list, its items, and close_list.
  | open_list
  | close_list
  // An object is open_object, a key before each of its values, and close_object.
  | open_object
  | key(Str)
  | close_object
  // A text that's too long to hold is open_text, any number of pieces, and close_text.
  | open_text
  | piece(Str)
  | close_text

// This is the only panic that a stream can reach, and it takes 2^56 events or bytes. At a billion a
// second, that's more than two years.
pub fn count_is_full() -> never { panic("a document has too many events or bytes to count") }
