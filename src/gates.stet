// A plain join's conditions drop some earlier combinations before its source is asked about them. A
// left join has to keep those, so it puts the same tests in a gate. A combination that doesn't pass
// the gate supplies no key, and has no match.
import ./queries { Query }
import ./scopes { Combination, NullTest, Place, Rule, obeys_all }
import ./values { Row }

pub spec fn is_gate(query: Query, earlier: [Size], gate: [Rule]) -> Bool {
  opaque
  every each: Combination {
    obeys_all(query.mentions, each.rows, gate) == query.fits(earlier, each.rows)
  }
}

fn cell_rules(query: Query, place: Place) -> List<Rule> {
  claim every each: Combination {
    obeys_all(query.mentions, each.rows, result) == query.cell_fits(each.rows, place)
  }

  variable = query.variables[query.variable_at(place)]
  var rules = variable.conditions.map(condition => Rule.on(place, condition))
  if variable.needs_value { rules.push(:null_test(NullTest { place, is_null: false })) }
  rules
}

fn pair_rules(query: Query, a: Place, b: Place) -> List<Rule> {
  claim every each: Combination {
    if query.cell_fits(each.rows, a) {
      obeys_all(query.mentions, each.rows, result) == query.cells_agree(each.rows, a, b)
    }
  }

  (left, right) = (query.variable_at(a), query.variable_at(b))
  var rules = query.links
    .filter(link => link.left == left and link.right == right)
    .map(link => Rule.between(a, link.comparison, b))
  if left == right and a != b { rules.push(:between(a, :equal, b)) }
  rules
}

spec fn place_fits(query: Query, rows: [Row], place: Place, others: [Place]) -> Bool {
  query.cell_fits(rows, place) and every other in others { query.cells_agree(rows, place, other) }
}

fn place_rules(query: Query, place: Place, others: [Place]) -> List<Rule> {
  claim every each: Combination {
    obeys_all(query.mentions, each.rows, result) == place_fits(query, each.rows, place, others)
  }

  var rules = cell_rules(query, place)
  for other in others { rules += pair_rules(query, place, other) }

  rules
}

// Returns all that the query asks of the earlier mentions, even by way of a later one's columns.
pub fn gate(query: Query, earlier: [Size]) -> List<Rule> {
  claim is_gate(query, earlier, result)

  places = scopes.places(query.mentions).filter(place => earlier.has(place.mention))
  tests = query.null_tests.filter(test => earlier.has(test.place.mention))
  var rules = tests.map(test => Rule.null_test(test))
  for at, place in places {
    invariant every each: Combination {
      obeys_all(query.mentions, each.rows, rules)
        == ((every test in tests { test.is_met(each.rows) })
          and every done in places[..at] { place_fits(query, each.rows, done, places) })
    }

    rules += place_rules(query, place, places)
  }

  rules
}
