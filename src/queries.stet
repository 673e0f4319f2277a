// A query with its names looked up. Columns that it equates, even indirectly, share one variable,
// so whatever supplies or limits one of them does the same for the rest.
import ./scopes {
  cell_at, value_at, Combination, Mention, NullTest, Place, Rule, are_equated, has_place, kind_of,
}
import ./sources { Source }
import ./values { Comparison, Condition, Kind, Row, Value, compares, meets, value_of }

part proofs/queries

// The variable of each of a mention's columns, as its position in the query's variables.
pub type Ids = List<Size>

pub data Variable {
  kind: Kind,
  conditions: List<Condition> = [],
  needs_value: Bool = false,  // whether it's compared with a column, which rules out a blank
}

// A comparison between two variables, other than =.
pub data Link { left: Size, comparison: Comparison, right: Size }

// `mentions` and `rules` are the query as it was written. The claims say that the rest has that,
// and nothing else.
pub type Query {
  pub readonly mentions: List<Mention>,
  pub readonly rules: ProofOnly<List<Rule>>,
  pub readonly ids: List<Ids>,  // for each mention
  pub readonly variables: List<Variable>,
  pub readonly links: List<Link>,
  pub readonly null_tests: List<NullTest>,
}
  claim cover_columns(@ids, @mentions)
  claim every rule in @rules { scopes.is_well_formed(@mentions, rule) }
  claim have_kinds(@ids, @mentions, @variables.map(variable => variable.kind))
  claim share_if_equated(@ids, @mentions, @rules)
  claim every id, variable in @variables { has_its_rules(variable, id, @ids, @rules) }
  claim are_links(@links, @ids, @rules)
  claim are_null_tests(@null_tests, @rules)

// Returns the place's variable, or -1 if there's no such place.
pub spec fn id_at(ids: [Ids], place: Place) -> Int {
  columns = ids.get(place.mention) else return -1
  id = columns.get(place.column) else return -1
  id
}

spec fn cover_columns(ids: [Ids], mentions: [Mention]) -> Bool {
  ids.size == mentions.size
    and every at, mention in mentions { ids[at].size == mention.source.columns.size }
}

spec fn have_kinds(ids: [Ids], mentions: [Mention], kinds: [Kind]) -> Bool {
  every place: Place {
    if has_place(mentions, place) { kinds.get(id_at(ids, place)) == kind_of(mentions, place) }
  }
}

spec fn share_if_equated(ids: [Ids], mentions: [Mention], rules: [Rule]) -> Bool {
  opaque
  every a: Place, b: Place {
    if has_place(mentions, a) and has_place(mentions, b) {
      (id_at(ids, a) == id_at(ids, b)) == are_equated(rules, a, b)
    }
  }
}

spec fn has_its_rules(variable: Variable, id: Int, ids: [Ids], rules: [Rule]) -> Bool {
  opaque
  (every rule in rules {
    if rule is :on(place, condition) and id_at(ids, place) == id {
      any kept in variable.conditions { identical(kept, condition) }
    }
  })
    and (every kept in variable.conditions {
      any rule in rules {
        rule is :on(place, condition) and id_at(ids, place) == id and identical(kept, condition)
      }
    })
    and variable.needs_value == any rule in rules {
      rule is :between(left, _, right) and (id_at(ids, left) == id or id_at(ids, right) == id)
    }
}

spec fn is_link_for(link: Link, ids: [Ids], rule: Rule) -> Bool {
  rule is :between(left, comparison, right)
    and comparison is not :equal
    and link.left == id_at(ids, left)
    and link.comparison == comparison
    and link.right == id_at(ids, right)
}

spec fn are_links(links: [Link], ids: [Ids], rules: [Rule]) -> Bool {
  opaque
  (every link in links {
    any rule in rules { is_link_for(link, ids, rule) }
  })
    and every rule in rules {
      if rule is :between(_, comparison, _) and comparison is not :equal {
        any link in links { is_link_for(link, ids, rule) }
      }
    }
}

spec fn are_null_tests(tests: [NullTest], rules: [Rule]) -> Bool {
  opaque
  (every test in tests {
    any rule in rules { rule is :null_test(written) and written == test }
  })
    and every rule in rules {
      if rule is :null_test(test) { tests.has(test) }
    }
}

pub spec fn Variable.admits(self, cell: [u8]) -> Bool {
  every condition in @conditions { meets(@kind, cell, condition) }
}

// These are the values of one of its lists that it admits, each once.
pub spec fn Variable.has_choices(self, choices: [Value]) -> Bool {
  choices.all_distinct(choice => choice)
    and (every choice in choices { @admits(choice) })
    and any condition in @conditions {
      condition is :one_of(listed) and every value in listed {
        if @admits(value) { choices.has(value) }
      }
    }
}

pub proof fn no_choice_is_missing(variable: Variable, choices: [Value], cell: [u8]) {
  require variable.has_choices(choices), variable.admits(cell)
  claim any choice in choices { choice.bytes == value_of(variable.kind, cell) }

  values.value_stands_for_cell(variable.kind, cell)
}

// The combination belongs in the query's answer.
pub spec fn Query.wants(self, rows: [Row]) -> Bool { scopes.obeys_all(@mentions, rows, @rules) }

pub spec fn Query.has_called(self, called: [Size], place: Place) -> Bool {
  has_place(@mentions, place) and called.has(place.mention)
}

pub spec fn Query.cell_fits(self, rows: [Row], place: Place) -> Bool {
  @variables.get(id_at(@ids, place)) is some(variable)
    and variable.admits(cell_at(rows, place))
    and not (variable.needs_value and cell_at(rows, place).is_empty())
}

pub spec fn Query.cells_agree(self, rows: [Row], a: Place, b: Place) -> Bool {
  (left, right) = (id_at(@ids, a), id_at(@ids, b))
  (left != right or value_at(@mentions, rows, a) == value_at(@mentions, rows, b))
    and every link in @links {
      if link.left == left and link.right == right {
        compares(kind_of(@mentions, a), cell_at(rows, a), link.comparison, cell_at(rows, b))
      }
    }
}

// Nothing rules the combination out yet, to judge by the rows of the mentions in `called`.
pub spec fn Query.fits(self, called: [Size], rows: [Row]) -> Bool {
  opaque
  (every place: Place {
    if @has_called(called, place) { @cell_fits(rows, place) }
  })
    and every a: Place, b: Place {
      if @has_called(called, a) and @has_called(called, b) { @cells_agree(rows, a, b) }
    }
    and every test in @null_tests {
      if called.has(test.place.mention) { test.is_met(rows) }
    }
}

pub proof fn only_called_rows_matter(query: Query, called: [Size], rows: [Row], others: [Row]) {
  require query.fits(called, rows), every at in called { rows.get(at) == others.get(at) }
  claim query.fits(called, others)
}

// Unlike a List<u8>, this has no limit on its size.
spec data Cell { bytes: List<u8> }

proof fn contradiction_leaves_nothing(query: Query, id: Size, rows: [Row]) {
  require id < query.variables.size, every cell: Cell { not query.variables[id].admits(cell.bytes) }
  claim not query.wants(rows)

  variable = query.variables[id]
  if query.rules.first_where(rule => rule is :on(place, _) and id_at(query.ids, place) == id)
      is some(:on(place, _)) {
    fits_as_written(query, [place.mention], rows)
  } else {
    // No rule is on it, so it has no conditions, and admits any cell.
    prove has_its_rules(variable, id, query.ids, query.rules)
  }
}

// What a variable's columns have in common.
pub proof fn about_places(query: Query, a: Place, b: Place) {
  require has_place(query.mentions, a), has_place(query.mentions, b)
  require id_at(query.ids, a) == id_at(query.ids, b)
  claim query.variables.get(id_at(query.ids, a)) is some(variable)
    and variable.kind == kind_of(query.mentions, a)
    and variable.kind == kind_of(query.mentions, b)
    and (a == b or variable.needs_value)
}

pub proof fn about_links(query: Query) {
  claim every link in query.links {
    query.variables.get(link.left) is some(left)
      and query.variables.get(link.right) is some(right)
      and left.kind == right.kind
  }
}

// A combination that's wanted is never ruled out, and in the end every other one is.
pub proof fn fits_as_written(query: Query, called: [Size], rows: [Row]) {
  claim if query.wants(rows) { query.fits(called, rows) } by {
    wanted_rows_fit(query, called, rows)
  }

  claim if query.fits(called, rows) and every at in 0..query.mentions.size { called.has(at) } {
    query.wants(rows)
  } by {
    prove every rule in query.rules { scopes.obeys(query.mentions, rows, rule) } by {
      fitting_rows_obey(query, called, rows, rule)
    }
  }
}

// Returns whether the query itself lists the values that this may have, by `=` or `in`.
pub fn Variable.is_given(self) -> Bool { @conditions.any(condition => condition is :one_of(_)) }

fn Variable.allows(self, value: Value) -> Bool {
  claim result == @admits(value)

  @conditions.all(condition => condition.holds(@kind, value))
}

// Returns the listed values that meet all of the conditions, or none if there's no list.
pub fn Variable.choices(self) -> List<Value>? {
  claim (result is not none) == @is_given()
  claim if result is some(choices) { @has_choices(choices) }

  :one_of(listed) =
    try @conditions.first_where(condition => condition is :one_of(_)) else return none
  listed.keys().filter(value => @allows(value))
}

// Returns whether the conditions rule out each listed value, or have bounds that leave no value.
pub fn Variable.is_contradictory(self) -> Bool {
  claim if result {
    every cell: Cell { not @admits(cell.bytes) }
  }

  if @choices() is some(choices) {
    prove every cell: Cell {
      if @admits(cell.bytes) { not choices.is_empty() }
    } by {
      no_choice_is_missing(self, choices, cell.bytes)
    }

    return choices.is_empty()
  }

  for lower in @conditions {
    :compare(:greater | :at_least, low) = lower else continue
    for upper in @conditions {
      :compare(:less | :at_most, high) = upper else continue
      if @kind.is_less(low, high) or @allows(low) { continue }
      prove every cell: Cell { not @admits(cell.bytes) } by {
        if @admits(cell.bytes) {
          values.nothing_is_between(@kind, low, cell.bytes, high)
          values.only_values_matter(@kind, cell.bytes, low)
        }
      }

      return true
    }
  }

  false
}

pub fn Query.is_contradictory(self) -> Bool {
  claim every each: Combination {
    if result { not @wants(each.rows) }
  }

  for id, variable in @variables {
    if not variable.is_contradictory() { continue }
    prove every each: Combination { not @wants(each.rows) } by {
      contradiction_leaves_nothing(self, id, each.rows)
    }

    return true
  }

  false
}

pub fn Query.variable_at(self, place: Place) -> Size { @ids[place.mention][place.column] }

pub fn Query.kind_at(self, place: Place) -> Kind { scopes.column_at(@mentions, place).kind }

// Gives each column a variable of its own, and returns the variables' kinds too.
fn separate_variables(mentions: [Mention]) -> (List<Ids>, List<Kind>) {
  claim cover_columns(result.0, mentions) and have_kinds(result.0, mentions, result.1)
  claim share_if_equated(result.0, mentions, [])

  var ids = List<Ids>(), kinds = List<Kind>()
  for Mention { source, .. } in mentions {
    ids.push(List.filled_by(source.columns.size, column => kinds.size + column))
    kinds += source.columns.map(column => column.kind)
  }

  (ids, kinds)
}

fn variable_at(ids: [Ids], place: Place) -> Size {
  claim result == id_at(ids, place)

  ids[place.mention][place.column]
}

// This leaves the second variable unused.
fn merge(edit ids: List<Ids>, kept: Size, dropped: Size) {
  claim ids.size == (old ids).size
  claim every at, columns in old ids { ids[at].size == columns.size }
  claim every place: Place {
    id = id_at(old ids, place)
    id_at(ids, place) == if id == dropped { kept } else { id }
  }

  for edit columns in ids {
    columns = columns.map(id => if id == dropped { kept } else { id })
  }
}

fn gather(id: Size, kind: Kind, ids: [Ids], rules: [Rule]) -> Variable {
  claim result.kind == kind and has_its_rules(result, id, ids, rules)

  var variable = Variable { kind }
  for rule in rules {
    match rule {
      :on(place, condition) => {
        if variable_at(ids, place) == id { variable.conditions.push(condition) }
      }
      :between(left, _, right) => {
        if variable_at(ids, left) == id or variable_at(ids, right) == id {
          variable.needs_value = true
        }
      }
      :null_test(_) => {}
    }
  }

  variable
}

fn links_of(ids: [Ids], rules: [Rule]) -> List<Link> {
  claim are_links(result, ids, rules)

  var links = List<Link>()
  for rule in rules {
    :between(first, comparison, second) = rule else continue
    if comparison is :equal { continue }
    (left, right) = (variable_at(ids, first), variable_at(ids, second))
    links.push(Link { left, comparison, right })
  }

  links
}

pub fn null_tests_of(rules: [Rule]) -> List<NullTest> {
  claim are_null_tests(result, rules)

  rules.filter_map(rule => if rule is :null_test(test) { test } else { none })
}

pub fn Query.new(mentions: [Mention], rules: [Rule]) -> Query {
  proved require scopes.are_well_formed(mentions, rules)
  claim identical(result.mentions, mentions) and identical(result.rules, rules)

  var (ids, kinds) = separate_variables(mentions)
  for at, rule in rules {
    invariant have_kinds(ids, mentions, kinds)

    // Merging two variables joins their chains of =, and no others.
    invariant share_if_equated(ids, mentions, rules[..at])

    :between(left, :equal, right) = rule else continue
    (kept, dropped) = (variable_at(ids, left), variable_at(ids, right))
    merge(edit ids, kept, dropped)
  }

  variables = List.filled_by(kinds.size, id => gather(id, kinds[id], ids, rules))
  links = links_of(ids, rules)
  null_tests = null_tests_of(rules)
  Query { mentions, rules: proof_only(rules), ids, variables, links, null_tests }
}
