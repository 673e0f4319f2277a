// Guesses from the sources' counts how many combinations of rows a join will hold. NOTES.md has the
// rule. The numbers are exact, since rounding would decide the rule's ties and boundaries.
import ./counts { ColumnCounts, Counts }
import ./fractions { Fraction }
import ./queries { Ids, Query }
import ./sources { Name }

// `values` has how many different values each variable is taken to have.
pub type Estimate { pub readonly combinations: Fraction, values: Map<Size, Fraction> }

// There's one combination of no sources.
pub fn Estimate.new() -> Estimate { Estimate { combinations: Fraction(1), values: Map() } }

// How many equally common values would make as many pairs. So rare values add little to it.
fn value_count(column: ColumnCounts) -> Fraction {
  if column.filled == 0 { return Fraction(1) }
  Fraction(column.filled).times(Fraction(column.filled, column.pairs))
}

// Of two columns that have to be equal, the one with more values is taken to have all the other's.
pub fn Estimate.combinations_with(self, other: Estimate) -> Fraction {
  var pairs = @combinations.times(other.combinations)
  for id, theirs in other.values {
    ours = @values.get(id) else continue
    pairs = pairs.over(if ours.is_less(theirs) { theirs } else { ours })
  }

  pairs
}

pub fn Estimate.join(edit self, other: Estimate) {
  @combinations = @combinations_with(other)
  for id, theirs in other.values {
    if @values.get(id) is some(ours) and ours.is_less(theirs) { continue }
    @values[id] = theirs
  }
}

// The rows of one mention that meet the query's conditions on it alone.
fn estimate_of(query: Query, ids: Ids, counted: Counts) -> Estimate {
  var estimate = Estimate { combinations: Fraction(counted.rows), values: Map() }
  for at, id in ids {
    (variable, column) = (query.variables[id], counted.columns[at])
    if not variable.needs_value and variable.conditions.is_empty() { continue }
    if column.filled < counted.rows {
      estimate.combinations = estimate.combinations.times(Fraction(column.filled, counted.rows))
    }

    var values = value_count(column)
    if variable.choices() is some(choices) and Fraction(choices.size).is_less(values) {
      estimate.combinations = estimate.combinations.times(Fraction(choices.size)).over(values)
      values = Fraction(max(choices.size, 1))
    }

    // The query may equate two of the mention's own columns.
    estimate.join(Estimate { combinations: Fraction(1), values: Map.of_pairs([(id, values)]) })
  }

  estimate
}

// Returns an estimate for each of the query's mentions, or none if a source has no counts.
pub fn for_mentions(query: Query, counted: Map<Name, Counts>) -> List<Estimate>? {
  var estimates = List<Estimate>()
  for at, mention in query.mentions {
    estimates.push(estimate_of(query, query.ids[at], try counted.get(mention.source.name)))
  }

  estimates
}

// Returns the most combinations that the order is expected to hold after any turn.
pub fn peak(estimates: [Estimate], order: [Size]) -> Fraction {
  var held = Estimate(), most = Fraction(0)
  for at in order {
    held.join(estimates[at])
    if most.is_less(held.combinations) { most = held.combinations }
  }

  most
}
