// What a PD code is made of, and the limits on its numbers. A braid is read as a code too.

// The highest number that a strand may have in a code's text.
pub const highest_strand = 999_999

// The highest number that a braid may have, ignoring its sign.
pub const highest_letter = 99

// A crossing's strands go counterclockwise from the one that runs in underneath.
pub type Shape = crossing([Int; 4]) | ring(Int)

// A crossing or a plain ring whose strands have numbers for names.
pub data Part { line: Int, shape: Shape }
