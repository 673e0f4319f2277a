// A query with its names looked up. Columns that it equates, even indirectly, share one variable,
// so whatever supplies or limits one of them does the same for the rest.
import ./problems { Problem }
import ./sources { Source }
import ./syntax { Clause, ColumnName, Constant, Statement }
import ./values { Comparison, Condition, Kind, Value }

// One mention of a source. `variables` has the variable of each of its columns.
pub data Relation { alias: Text, source: Source, variables: List<Size> }
  where variables.size == source.columns.size

pub data Place { relation: Size, column: Size }

pub data Variable {
  kind: Kind,
  conditions: List<Condition> = [],
  needs_value: Bool = false,  // whether it's compared with a column, which rules out a blank
}

// A comparison between two variables, other than =.
pub data Link { left: Size, comparison: Comparison, right: Size }

pub data Output { title: Text, place: Place }

pub data Query {
  relations: List<Relation>,
  variables: List<Variable>,
  links: List<Link>,
  outputs: List<Output>,
}

// Returns whether the query itself lists the values that this may have, by `=` or `in`.
pub fn Variable.is_given(self) -> Bool { @conditions.any(condition => condition is :one_of(_)) }

fn Variable.allows(self, value: Value) -> Bool {
  @conditions.all(condition => condition.holds(@kind, value))
}

// Returns the listed values that meet all of the conditions, or none if there's no list.
pub fn Variable.choices(self) -> List<Value>? {
  :one_of(listed) =
    try @conditions.first_where(condition => condition is :one_of(_)) else return none
  listed.keys().filter(value => @allows(value))
}

// Returns whether the conditions rule out each listed value, or have bounds that leave no value.
pub fn Variable.is_contradictory(self) -> Bool {
  if @choices() is some(choices) { return choices.is_empty() }
  for lower in @conditions {
    :compare(:greater | :at_least, low) = lower else continue
    for upper in @conditions {
      :compare(:less | :at_most, high) = upper else continue
      if not @kind.is_less(low, high) and not @allows(low) { return true }
    }
  }

  false
}

pub fn Relation.column_text(self, column: Size) -> Text {
  "{@alias}.{@source.columns[column].name}"
}

pub fn Query.variable_at(self, place: Place) -> Size {
  @relations[place.relation].variables[place.column]
}

pub fn Query.kind_at(self, place: Place) -> Kind {
  @relations[place.relation].source.columns[place.column].kind
}

pub fn Query.place_text(self, place: Place) -> Text {
  @relations[place.relation].column_text(place.column)
}

pub fn Query.places(self) -> List<Place> {
  var places = List<Place>()
  for at, relation in @relations {
    for column in 0..relation.variables.size { places.push(Place { relation: at, column }) }
  }

  places
}

fn Query.find(self, wanted: ColumnName) -> Place {
  found = @places().filter(place => {
    relation = @relations[place.relation]
    relation.source.columns[place.column].name == wanted.name
      and (wanted.alias is none or wanted.alias == relation.alias)
  })

  if found is [place] { return place }
  name = if wanted.alias is some(alias) { "{alias}.{wanted.name}" } else { wanted.name }
  if found.is_empty() {
    fail Problem.invalid("the query's sources have no column \"{name}\"")
  }

  fail Problem.invalid("\"{name}\" could be {found.map(place => @place_text(place)).join(" or ")}")
}

table kind_text(kind: Kind) -> Str {
  :text   => "text"
  :number => "a number"
}

// Returns the column's variable, once it's known to hold this kind of value.
fn Query.find_of_kind(self, name: ColumnName, kind: Kind) -> Size {
  place = @find(name)
  if @kind_at(place) != kind {
    held = "{@place_text(place)} is {kind_text(@kind_at(place))}"
    fail Problem.invalid("{held}, so it can't be compared with {kind_text(kind)}")
  }

  @variable_at(place)
}

fn Query.find_pair(self, left: ColumnName, right: ColumnName) -> (Size, Size) {
  place = @find(left)
  (@variable_at(place), @find_of_kind(right, @kind_at(place)))
}

fn Query.add_relation(edit self, alias: Str, source: Source) {
  if @relations.any(relation => relation.alias == alias) {
    fail Problem.invalid("two of the query's sources are called \"{alias}\", so give one an alias")
  }

  var variables = List<Size>()
  for column in source.columns {
    variables.push(@variables.size)
    @variables.push(Variable { kind: column.kind })
  }

  @relations.push(Relation { alias, source, variables })
}

// This leaves the second variable unused.
fn Query.merge(edit self, kept: Size, dropped: Size) {
  @variables[kept].needs_value = true
  for edit relation in @relations {
    relation.variables = relation.variables.map(id => if id == dropped { kept } else { id })
  }
}

fn Query.add_choices(edit self, name: ColumnName, constants: [Constant]) {
  for kind in Set.of(constants.map(constant => constant.kind)) {
    id = @find_of_kind(name, kind)
    @variables[id].conditions.push(:one_of(Set.of(constants.map(constant => constant.value))))
  }
}

fn Query.add_clause(edit self, clause: Clause) {
  match clause {
    :with_column(_, :equal, _) => {}  // These columns already share a variable.
    :with_column(first, comparison, second) => {
      (left, right) = @find_pair(first, second)
      @links.push(Link { left, comparison, right })
      @variables[left].needs_value = true
      @variables[right].needs_value = true
    }
    :with_constant(name, :equal, constant) => @add_choices(name, [constant])
    :with_constant(name, comparison, constant) => {
      id = @find_of_kind(name, constant.kind)
      @variables[id].conditions.push(:compare(comparison, constant.value))
    }
    :one_of(name, constants) => @add_choices(name, constants)
  }
}

pub fn resolve(statement: Statement, known: [Source]) -> Query {
  claim if succeeds {
    every relation in result.relations { known.has(relation.source) }
  }

  var query = Query { relations: [], variables: [], links: [], outputs: [] }
  for from in statement.from {
    source = known.first_where(source => source.name == from.source)
      else fail Problem.invalid("there's no source \"{from.source}\"")
    query.add_relation(from.alias, source)
  }

  // Merging comes first, since the other clauses refer to the variables that it leaves.
  for clause in statement.clauses {
    :with_column(left, :equal, right) = clause else continue
    (kept, dropped) = query.find_pair(left, right)
    query.merge(kept, dropped)
  }

  for clause in statement.clauses { query.add_clause(clause) }

  query.outputs = if statement.selected.is_empty() {
    query.places().map(place => Output { title: query.place_text(place), place })
  } else {
    statement.selected.map(each => Output { title: each.title, place: query.find(each.column) })
  }

  query
}
