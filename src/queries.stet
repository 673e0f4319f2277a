// A query with its names looked up. Columns that it equates, even indirectly, share one variable,
// so whatever supplies or limits one of them does the same for the rest.
import ./scopes { Output, Place, Rule, Scope }
import ./sources { Source }
import ./syntax { Statement }
import ./values { Comparison, Condition, Kind, Value }

// One mention of a source. `variables` has the variable of each of its columns.
pub data Relation { alias: Text, source: Source, variables: List<Size> }
  where variables.size == source.columns.size

pub data Variable {
  kind: Kind,
  conditions: List<Condition> = [],
  needs_value: Bool = false,  // whether it's compared with a column, which rules out a blank
}

// A comparison between two variables, other than =.
pub data Link { left: Size, comparison: Comparison, right: Size }

pub data Query {
  relations: List<Relation>,
  variables: List<Variable>,
  links: List<Link>,
  outputs: List<Output>,
}

// Returns whether the query itself lists the values that this may have, by `=` or `in`.
pub fn Variable.is_given(self) -> Bool { @conditions.any(condition => condition is :one_of(_)) }

fn Variable.allows(self, value: Value) -> Bool {
  @conditions.all(condition => condition.holds(@kind, value))
}

// Returns the listed values that meet all of the conditions, or none if there's no list.
pub fn Variable.choices(self) -> List<Value>? {
  :one_of(listed) =
    try @conditions.first_where(condition => condition is :one_of(_)) else return none
  listed.keys().filter(value => @allows(value))
}

// Returns whether the conditions rule out each listed value, or have bounds that leave no value.
pub fn Variable.is_contradictory(self) -> Bool {
  if @choices() is some(choices) { return choices.is_empty() }
  for lower in @conditions {
    :compare(:greater | :at_least, low) = lower else continue
    for upper in @conditions {
      :compare(:less | :at_most, high) = upper else continue
      if not @kind.is_less(low, high) and not @allows(low) { return true }
    }
  }

  false
}

pub fn Relation.column_text(self, column: Size) -> Text {
  "{@alias}.{@source.columns[column].name}"
}

pub fn Query.variable_at(self, place: Place) -> Size {
  @relations[place.relation].variables[place.column]
}

pub fn Query.kind_at(self, place: Place) -> Kind {
  @relations[place.relation].source.columns[place.column].kind
}

pub fn Query.place_text(self, place: Place) -> Text {
  @relations[place.relation].column_text(place.column)
}

pub fn Query.places(self) -> List<Place> {
  var places = List<Place>()
  for at, relation in @relations {
    for column in 0..relation.variables.size { places.push(Place { relation: at, column }) }
  }

  places
}

fn Query.add_relation(edit self, alias: Str, source: Source) {
  var variables = List<Size>()
  for column in source.columns {
    variables.push(@variables.size)
    @variables.push(Variable { kind: column.kind })
  }

  @relations.push(Relation { alias, source, variables })
}

// This leaves the second variable unused.
fn Query.merge(edit self, kept: Size, dropped: Size) {
  @variables[kept].needs_value = true
  for edit relation in @relations {
    relation.variables = relation.variables.map(id => if id == dropped { kept } else { id })
  }
}

fn Query.add_rule(edit self, rule: Rule) {
  match rule {
    :between(_, :equal, _) => {}  // These columns already share a variable.
    :between(first, comparison, second) => {
      (left, right) = (@variable_at(first), @variable_at(second))
      @links.push(Link { left, comparison, right })
      @variables[left].needs_value = true
      @variables[right].needs_value = true
    }
    :on(place, condition) => @variables[@variable_at(place)].conditions.push(condition)
  }
}

pub fn resolve(statement: Statement, known: [Source]) -> Query {
  claim if succeeds {
    every relation in result.relations { known.has(relation.source) }
  }

  Scope { mentions, rules, outputs } = scopes.look_up(statement, known)
  var query = Query { relations: [], variables: [], links: [], outputs }
  for mention in mentions { query.add_relation(mention.alias, mention.source) }

  // Merging comes first, since the other rules refer to the variables that it leaves.
  for rule in rules {
    :between(left, :equal, right) = rule else continue
    query.merge(query.variable_at(left), query.variable_at(right))
  }

  for rule in rules { query.add_rule(rule) }
  query
}
