// Looks up the names in a statement, among the sources that it mentions.
import ./problems { Problem }
import ./sources { Column, Source }
import ./syntax { Clause, ColumnName, Constant, From, Selected, Statement }
import ./values { Comparison, Condition, Kind, Row, compares, meets, value_of }

// One use of a source in a query.
pub data Mention { alias: Text, source: Source }

// A column of one of the mentions.
pub data Place { mention: Size, column: Size }

// `is null`, or else `is not null`. Unlike a condition, it's about its own column alone.
pub data NullTest { place: Place, is_null: Bool }

// A clause, with its names looked up.
pub type Rule = between(Place, Comparison, Place) | on(Place, Condition) | null_test(NullTest)

pub data Output { title: Text, place: Place }

// A statement, with its names looked up.
pub data Whole {
  mentions: List<Mention>,
  left_ons: List<List<Rule>>,
  rules: List<Rule>,
  outputs: List<Output>,
}

pub spec fn has_place(mentions: [Mention], place: Place) -> Bool {
  place.mention < mentions.size and place.column < mentions[place.mention].source.columns.size
}

pub spec fn kind_of(mentions: [Mention], place: Place) -> Kind {
  if not has_place(mentions, place) { return :text }
  mentions[place.mention].source.columns[place.column].kind
}

spec fn could_mean(mentions: [Mention], name: ColumnName, place: Place) -> Bool {
  has_place(mentions, place)
    and mentions[place.mention].source.columns[place.column].name == name.name
    and (name.alias is none or name.alias == mentions[place.mention].alias)
}

// The name is that of this column, and of no other.
spec fn means(mentions: [Mention], name: ColumnName, place: Place) -> Bool {
  every other: Place { could_mean(mentions, name, other) == (other == place) }
}

// The condition allows just these constants, which are all of this kind.
spec fn lists(condition: Condition, kind: Kind, constants: [Constant]) -> Bool {
  condition is :one_of(choices)
    and (every constant in constants { constant.kind == kind and choices.has(constant.value) })
    and every choice in choices { constants.any(constant => constant.value == choice) }
}

spec fn says_the_same(mentions: [Mention], clause: Clause, rule: Rule) -> Bool {
  match clause {
    :with_column(first, comparison, second) => rule is :between(left, same, right)
      and means(mentions, first, left)
      and same == comparison
      and means(mentions, second, right)
    :with_constant(name, :equal, constant) => rule is :on(place, condition)
      and means(mentions, name, place)
      and lists(condition, kind_of(mentions, place), [constant])
    :with_constant(name, comparison, constant) => rule is :on(place, condition)
      and means(mentions, name, place)
      and constant.kind == kind_of(mentions, place)
      and condition == :compare(comparison, constant.value)
    :one_of(name, constants) => rule is :on(place, condition)
      and means(mentions, name, place)
      and lists(condition, kind_of(mentions, place), constants)
    :null_test(name, is_null) =>
      rule is :null_test(test) and means(mentions, name, test.place) and test.is_null == is_null
  }
}

spec fn all_say_the_same(mentions: [Mention], clauses: [Clause], rules: [Rule]) -> Bool {
  rules.size == clauses.size
    and every at, clause in clauses { says_the_same(mentions, clause, rules[at]) }
}

// It has the statement's sources, a rule for each of its clauses, and its selected columns.
pub spec fn stands_for(whole: Whole, statement: Statement) -> Bool {
  opaque
  Whole { mentions, left_ons, rules, outputs } = whole
  mentions.size == statement.from.size
    and (every at, from in statement.from {
      mentions[at].alias == from.alias and mentions[at].source.name == from.source
    })
    and left_ons.size == statement.left_ons.size
    and (every at, on in statement.left_ons { all_say_the_same(mentions, on, left_ons[at]) })
    and all_say_the_same(mentions, statement.clauses, rules)
    and (statement.selected.is_empty() or outputs.size == statement.selected.size)
    and every at, selected in statement.selected {
      outputs[at].title == selected.title and means(mentions, selected.column, outputs[at].place)
    }
}

// The rule's columns exist, and are of one kind.
pub spec fn is_well_formed(mentions: [Mention], rule: Rule) -> Bool {
  match rule {
    :between(left, _, right) => has_place(mentions, left)
      and has_place(mentions, right)
      and kind_of(mentions, left) == kind_of(mentions, right)
    :on(place, _) => has_place(mentions, place)
    :null_test(test) => has_place(mentions, test.place)
  }
}

pub spec fn are_well_formed(mentions: [Mention], rules: [Rule]) -> Bool {
  every rule in rules { is_well_formed(mentions, rule) }
}

// The columns are the same one, or a chain of rules with = leads from one to the other.
pub spec fn are_equated(rules: [Rule], a: Place, b: Place) -> Bool {
  claim if result and a != b {
    any rule in rules {
      rule is :between(left, _, right) and (left == a or right == a)
    }
  }

  last = rules.last() else return a == b
  others = rules[..rules.size - 1]
  are_equated(others, a, b)
    or (last is :between(left, :equal, right)
      and ((are_equated(others, a, left) and are_equated(others, right, b))
        or (are_equated(others, a, right) and are_equated(others, left, b))))
}

pub spec data Combination { rows: List<Row> }

// `rows` is a combination, which has a row for each mention.
pub spec fn cell_at(rows: [Row], place: Place) -> [u8] {
  row = rows.get(place.mention) else return []
  cell = row.get(place.column) else return []
  cell.bytes
}

pub spec fn value_at(mentions: [Mention], rows: [Row], place: Place) -> [u8] {
  value_of(kind_of(mentions, place), cell_at(rows, place))
}

pub spec fn NullTest.is_met(self, rows: [Row]) -> Bool {
  cell_at(rows, @place).is_empty() == @is_null
}

pub spec fn obeys(mentions: [Mention], rows: [Row], rule: Rule) -> Bool {
  match rule {
    :between(left, comparison, right) =>
      compares(kind_of(mentions, left), cell_at(rows, left), comparison, cell_at(rows, right))
    :on(place, condition) => meets(kind_of(mentions, place), cell_at(rows, place), condition)
    :null_test(test) => test.is_met(rows)
  }
}

pub spec fn obeys_all(mentions: [Mention], rows: [Row], rules: [Rule]) -> Bool {
  every rule in rules { obeys(mentions, rows, rule) }
}

pub spec fn meets_tests(row: Row, tests: [NullTest]) -> Bool {
  every test in tests {
    (row.get(test.place.column)?.bytes else []).is_empty() == test.is_null
  }
}

// The tests are all of the row's mention.
pub fn passes_tests(row: Row, tests: [NullTest]) -> Bool {
  claim result == meets_tests(row, tests)

  tests.all(test => row[test.place.column].is_empty() == test.is_null)
}

pub fn places(mentions: [Mention]) -> List<Place> {
  claim every place: Place { result.has(place) == has_place(mentions, place) }

  var found = List<Place>()
  for at, mention in mentions {
    for column in 0..mention.source.columns.size {
      invariant every place: Place {
        found.has(place)
          == (has_place(mentions, place) and (place.mention, place.column) < (at, column))
      }

      found.push(Place { mention: at, column })
    }
  }

  found
}

pub fn column_at(mentions: [Mention], place: Place) -> read Column {
  mentions[place.mention].source.columns[place.column]
}

pub fn Mention.column_text(self, column: Size) -> Text { "{@alias}.{@source.columns[column].name}" }

pub fn place_text(mentions: [Mention], place: Place) -> Text {
  mentions[place.mention].column_text(place.column)
}

fn find(mentions: [Mention], wanted: ColumnName) -> Place {
  claim if succeeds { means(mentions, wanted, result) }

  found = places(mentions).filter(place => {
    column_at(mentions, place).name == wanted.name
      and (wanted.alias is none or wanted.alias == mentions[place.mention].alias)
  })

  if found is [place] { return place }
  name = if wanted.alias is some(alias) { "{alias}.{wanted.name}" } else { wanted.name }
  if found.is_empty() {
    fail Problem.invalid("the query's sources have no column \"{name}\"")
  }

  choices = found.map(place => place_text(mentions, place)).join(" or ")
  fail Problem.invalid("\"{name}\" could be {choices}")
}

table kind_text(kind: Kind) -> Str {
  :text   => "text"
  :number => "a number"
}

fn check_kind(mentions: [Mention], place: Place, kind: Kind) {
  if column_at(mentions, place).kind == kind { return }
  held = "{place_text(mentions, place)} is {kind_text(column_at(mentions, place).kind)}"
  fail Problem.invalid("{held}, so it can't be compared with {kind_text(kind)}")
}

fn choices_rule(mentions: [Mention], name: ColumnName, constants: [Constant]) -> Rule {
  place = find(mentions, name)
  for constant in constants { check_kind(mentions, place, constant.kind) }
  :on(place, :one_of(Set.of(constants.map(constant => constant.value))))
}

fn rule_for(mentions: [Mention], clause: Clause) -> Rule {
  claim if succeeds {
    says_the_same(mentions, clause, result) and is_well_formed(mentions, result)
  }

  match clause {
    :with_column(first, comparison, second) => {
      (left, right) = (find(mentions, first), find(mentions, second))
      check_kind(mentions, right, column_at(mentions, left).kind)
      :between(left, comparison, right)
    }
    :with_constant(name, :equal, constant) => choices_rule(mentions, name, [constant])
    :with_constant(name, comparison, constant) => {
      place = find(mentions, name)
      check_kind(mentions, place, constant.kind)
      :on(place, :compare(comparison, constant.value))
    }
    :one_of(name, constants) => choices_rule(mentions, name, constants)
    :null_test(name, is_null) => :null_test(NullTest { place: find(mentions, name), is_null })
  }
}

fn rules_for(mentions: [Mention], clauses: [Clause]) -> List<Rule> {
  claim if succeeds {
    all_say_the_same(mentions, clauses, result) and are_well_formed(mentions, result)
  }

  clauses.map(clause => rule_for(mentions, clause))
}

pub fn look_up(statement: Statement, known: [Source]) -> Whole {
  claim if succeeds { stands_for(result, statement) }
  claim if succeeds {
    every mention in result.mentions { known.has(mention.source) }
  }

  claim if succeeds {
    are_well_formed(result.mentions, result.rules)
      and every on in result.left_ons { are_well_formed(result.mentions, on) }
  }

  var mentions = List<Mention>()
  for From { source: name, alias } in statement.from {
    source = known.first_where(source => source.name == name)
      else fail Problem.invalid("there's no source \"{name}\"")
    if mentions.any(mention => mention.alias == alias) {
      fail Problem.invalid(
        "two of the query's sources are called \"{alias}\", so give one an alias"
      )
    }

    mentions.push(Mention { alias, source })
  }

  left_ons = statement.left_ons.map(on => rules_for(mentions, on))
  rules = rules_for(mentions, statement.clauses)
  outputs = if statement.selected.is_empty() {
    places(mentions).map(place => Output { title: place_text(mentions, place), place })
  } else {
    statement.selected.map(each => Output { title: each.title, place: find(mentions, each.column) })
  }

  Whole { mentions, left_ons, rules, outputs }
}
