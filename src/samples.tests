// Crossing lists for the other tests to share.
import ./diagram { Diagram }
import ./listing
import ./tracing

pub const trefoil: Str = embed "../examples/trefoil.knot"
pub const figure_eight: Str = embed "../examples/figure-eight.knot"
pub const hopf: Str = embed "../examples/hopf.knot"
pub const solomon: Str = embed "../examples/solomon.knot"
pub const whitehead: Str = embed "../examples/whitehead.knot"
pub const borromean: Str = embed "../examples/borromean.knot"

pub fn diagram_of(text: Str) -> Diagram { tracing.trace_rings(listing.parse(text)) }
