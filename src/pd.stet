// What a PD code is made of. A braid is read as one too.

// The highest number that a strand may have in a code's text.
pub const highest_strand = 999_999

// A crossing's strands go counterclockwise from the one that runs in underneath.
pub type Shape = crossing([Int; 4]) | ring(Int)

// A crossing or a plain ring whose strands have numbers for names.
pub data Part { line: Int, shape: Shape }
