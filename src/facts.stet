// What can be known of a link register, and the certificate that says what's known where.

// Each fact implies those below it.
pub type Fact =
  | null
  | young    // It's null, or its object was born young and no collection has run since.
  | covered  // It's null or young, or each slot of its object whose stores combine is on record.
  | unknown

pub fn Fact.implies(self, other: Fact) -> Bool { Int(self) <= Int(other) }

// What the analysis says of one function. A list of facts has one for each link register, and is
// none at a place that no path reaches.
pub data Summary {
  might_collect: Bool,
  at_start: List<Fact>?,
  at_labels: List<List<Fact>?>,
  // What's known of the link that it returns.
  result: Fact,
}
