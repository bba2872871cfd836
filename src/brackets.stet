// The three kinds of bracket that a code or a braid may be written with.

pub const all = ascii_set("()[]\{}")

// Returns none if the byte isn't an opening bracket.
pub fn closing_for(opening: u8) -> u8? {
  match opening {
    '(' => ')'
    '[' => ']'
    '{' => '}'
    else => none
  }
}
