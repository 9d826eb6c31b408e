// How JSON writes a number, and which value that is.

import ./events { Event }

// The part of a number that its latest byte was in, as in `-12.5e+3`.
pub type NumberPart =
  | start
  | minus
  // An integer part that's 0 can't have more digits.
  | zero
  | integer
  | point
  | fraction
  | exponent_mark
  | exponent_sign
  | exponent

// Returns none if the byte can't be the number's next.
pub table next_part(part: NumberPart, byte: u8) -> NumberPart? {
  :start                         | '-'                      => :minus
  :start or :minus               | '0'                      => :zero
  :start or :minus or :integer   | '0'..='9'                => :integer
  :zero or :integer              | '.'                      => :point
  :point or :fraction            | '0'..='9'                => :fraction
  :zero or :integer or :fraction | 'e' or 'E'               => :exponent_mark
  :exponent_mark                 | '+' or '-'               => :exponent_sign
  :exponent_mark or :exponent_sign or :exponent | '0'..='9' => :exponent
  _                              | _                        => none
}

pub fn NumberPart.can_end(self) -> Bool { self is :zero | :integer | :fraction | :exponent }

// Returns the event for a complete number.
pub fn number_event(written: Str) -> Event {
  from constants

  if written.to_int() is some(int) { return :int(int) }
  if written.to_float() is some(float) { return :float(float) }

  // It's well formed, so `to_float` can only have found it too large.
  :float(if written.starts_with("-") { -F64.infinity() } else { F64.infinity() })
}
