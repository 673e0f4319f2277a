// Works out what each source is asked, and what's done with its rows, for one order of calls.
import ./ordering
import ./queries { Query }
import ./scopes { Place }
import ./sources { Filter }
import ./values { Comparison, Value }

// Where one of a lookup's inputs comes from.
pub type Input =
  | earlier(Place)       // a column of an earlier source
  | listed(List<Value>)  // the query itself
  | same_as(Size)        // another of this lookup's inputs, which the query equates with it

// A column that has to equal one of an earlier source.
pub data Match { column: Size, earlier: Place }

pub data Check { left: Place, comparison: Comparison, right: Place }

pub data Step {
  relation: Size,
  lookup: Size,
  inputs: List<Input>,
  sent_filters: List<Filter>,  // for the source to apply
  filters: List<Filter>,       // for the planner, which doesn't rely on what the source applied
  matches: List<Match>,
  checks: List<Check>,  // comparisons that can be made once this source has answered
}

// Returns the first column that holds the variable, among the sources that have been called.
fn origin(query: Query, called: [Size], id: Size) -> Place? {
  for relation in called {
    if query.relations[relation].variables.find(id) is some(column) {
      return Place { relation, column }
    }
  }

  none
}

fn input_for(query: Query, earlier: [Size], ids: [Size], position: Size) -> Input {
  id = ids[position]
  if origin(query, earlier, id) is some(place) { return :earlier(place) }
  if ids[..position].find(id) is some(first) { return :same_as(first) }
  :listed(query.variables[id].choices() else panic("the lookup's inputs are all supplied"))
}

fn filters_on(query: Query, at: Size) -> List<Filter> {
  var filters = List<Filter>()
  for column, id in query.relations[at].variables {
    for condition in query.variables[id].conditions { filters.push(Filter { column, condition }) }
  }

  filters
}

// All mentions of a source share its replies. So it's only sent the filters that they all have, or
// one could miss rows that another had filtered out.
fn filters_to_send(query: Query, at: Size) -> List<Filter> {
  source = query.relations[at].source
  var filters = filters_on(query, at).filter(filter => source.can_apply(filter))
  for other, relation in query.relations {
    if other == at or relation.source.name != source.name { continue }
    theirs = filters_on(query, other)
    filters.retain(filter => theirs.has(filter))
  }

  filters
}

// Returns the comparisons whose last column comes from this source.
fn checks_at(query: Query, earlier: [Size], at: Size) -> List<Check> {
  called = earlier + [at]
  var checks = List<Check>()
  for column, id in query.relations[at].variables {
    // For the first column that holds the variable, this just rules out a blank.
    if query.variables[id].needs_value
        and origin(query, called, id) is some(left)
        and left.relation == at {
      checks.push(Check { left, comparison: :equal, right: Place { relation: at, column } })
    }
  }

  for link in query.links {
    left = origin(query, called, link.left) else continue
    right = origin(query, called, link.right) else continue
    if left.relation == at or right.relation == at {
      checks.push(Check { left, comparison: link.comparison, right })
    }
  }

  checks
}

// Plans the call of the relation at `at`, after those in `earlier`.
pub fn step(query: Query, earlier: [Size], at: Size) -> Step {
  claim result.relation == at
  claim query.relations[at].source.lookups.get(result.lookup) is some(columns)
    and result.inputs.size == columns.size

  relation = query.relations[at]
  lookup = ordering.usable_lookup(query, earlier, at) else panic("the order works")
  input_columns = relation.source.lookups[lookup]
  ids = input_columns.map(column => relation.variables[column])

  var matches = List<Match>()
  for column, id in relation.variables {
    if origin(query, earlier, id) is some(place) { matches.push(Match { column, earlier: place }) }
  }

  // The keys have passed the filters on the inputs, and an earlier source those on what's matched.
  sent_filters = filters_to_send(query, at).filter(filter => not input_columns.has(filter.column))
  filters = filters_on(query, at).filter(filter => {
    not input_columns.has(filter.column) and not matches.any(each => each.column == filter.column)
  })

  inputs = List.filled_by(ids.size, position => input_for(query, earlier, ids, position))
  checks = checks_at(query, earlier, at)
  Step { relation: at, lookup, inputs, sent_filters, filters, matches, checks }
}
