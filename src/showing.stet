// Which diagrams each choice of --show stands for.
import ./diagram { Diagram }
import ./simplify { Stage }

pub type Show = steps | given | simplified

// What a page draws.
pub fn Show.stages(self, given: Diagram) -> List<Stage> {
  if self is :steps { simplify.stages(given) } else { [Stage { diagram: @last_diagram(given) }] }
}

// The last diagram that a page would draw, which is the one that a code is printed of.
pub fn Show.last_diagram(self, take given: Diagram) -> Diagram {
  match self {
    :given => given
    :steps | :simplified => simplify.last_diagram(given)
  }
}
