// Why checking a query's variables and links is the same as checking its rules.
part of queries

proof fn equated_cells_are_equal(mentions: [Mention], rules: [Rule], rows: [Row]) {
  require every rule in rules {
    scopes.is_well_formed(mentions, rule) and scopes.obeys(mentions, rows, rule)
  }

  claim every a: Place, b: Place {
    if are_equated(rules, a, b) { value_at(mentions, rows, a) == value_at(mentions, rows, b) }
  }

  if rules.size > 0 {
    equated_cells_are_equal(mentions, rules[..rules.size - 1], rows)
  }
}

spec fn has_one_value_each(query: Query, rows: [Row]) -> Bool {
  mentions = query.mentions
  every a: Place, b: Place {
    if has_place(mentions, a)
        and has_place(mentions, b)
        and id_at(query.ids, a) == id_at(query.ids, b) {
      value_at(mentions, rows, a) == value_at(mentions, rows, b)
    }
  }
}

proof fn wanted_cell_fits(query: Query, rows: [Row], place: Place) {
  require query.wants(rows), has_one_value_each(query, rows)
  require has_place(query.mentions, place)
  claim query.cell_fits(rows, place)

  id = id_at(query.ids, place)
  variable = query.variables[id]
  prove every rule in query.rules {
    if rule is :on(other, condition) and id_at(query.ids, other) == id {
      meets(variable.kind, cell_at(rows, place), condition)
    }
  } by {
    if rule is :on(other, _) {
      values.only_values_matter(variable.kind, cell_at(rows, place), cell_at(rows, other))
    }
  }
}

proof fn wanted_cells_agree(query: Query, rows: [Row], a: Place, b: Place) {
  require query.wants(rows), has_one_value_each(query, rows)
  require has_place(query.mentions, a), has_place(query.mentions, b)
  claim query.cells_agree(rows, a, b)

  kind = kind_of(query.mentions, a)
  prove every rule in query.rules {
    if rule is :between(left, comparison, right)
        and id_at(query.ids, left) == id_at(query.ids, a)
        and id_at(query.ids, right) == id_at(query.ids, b) {
      compares(kind, cell_at(rows, a), comparison, cell_at(rows, b))
    }
  } by {
    if rule is :between(left, comparison, right) {
      values.only_values_are_compared(kind, cell_at(rows, a), comparison, cell_at(rows, b))
      values.only_values_are_compared(kind, cell_at(rows, left), comparison, cell_at(rows, right))
    }
  }
}

proof fn wanted_rows_fit(query: Query, called: [Size], rows: [Row]) {
  require query.wants(rows)
  claim query.fits(called, rows)

  equated_cells_are_equal(query.mentions, query.rules, rows)
  prove every place: Place {
    if query.has_called(called, place) { query.cell_fits(rows, place) }
  } by {
    wanted_cell_fits(query, rows, place)
  }

  prove every a: Place, b: Place {
    if query.has_called(called, a) and query.has_called(called, b) { query.cells_agree(rows, a, b) }
  } by {
    wanted_cells_agree(query, rows, a, b)
  }
}

proof fn each_rule_equates(rules: [Rule]) {
  claim every place: Place { are_equated(rules, place, place) }
  claim every rule in rules {
    if rule is :between(left, :equal, right) { are_equated(rules, left, right) }
  }

  if rules.size > 0 { each_rule_equates(rules[..rules.size - 1]) }
}

proof fn fitting_rows_obey(query: Query, called: [Size], rows: [Row], rule: Rule) {
  require query.fits(called, rows), every at in 0..query.mentions.size { called.has(at) }
  require any written in query.rules { identical(written, rule) }
  claim scopes.obeys(query.mentions, rows, rule)

  each_rule_equates(query.rules)
  match rule {
    :between(left, _, right) => {
      prove query.cell_fits(rows, left) and query.cell_fits(rows, right)
    }
    :on(place, _) => prove query.cell_fits(rows, place)
    :null_test(_) => {}
  }
}
