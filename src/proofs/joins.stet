// Why pairing each combination with its matches makes what trying every pair would.
part of joins

spec fn are_pairs(
  join: Join,
  step: Step,
  rows: [Row],
  kept: [Size],
  partners: [Size],
  made: [[Row]],
) -> Bool {
  kept.size == made.size and partners.size == made.size and every number in 0..made.size {
    partners[number] < rows.size
      and made[number]
        == with_row(join.combination(kept[number]), step.mention, rows[partners[number]])
  }
}

proof fn matches_make_the_extensions(query: Query, step: Step, combination: [Row], rows: [Row]) {
  claim extensions(query, step, combination, rows)
    == matching_rows(query, step, combination, rows)
      .map(row => with_row(combination, step.mention, row))

  if rows.size > 0 {
    matches_make_the_extensions(query, step, combination, rows[..rows.size - 1])
  }
}

proof fn filtering_one(query: Query, step: Step, combination: [Row], rows: [Row]) {
  require step.mention < query.mentions.size, combination.size == query.mentions.size
  claim extensions(query, step, combination, rows)
    == extensions(query, step, combination, rows.filter(row => step.lets_through(query, row)))

  if rows.size > 0 {
    filtering_one(query, step, combination, rows[..rows.size - 1])
  }
}

proof fn filtering_first(query: Query, step: Step, combinations: [[Row]], rows: [Row]) {
  require step.mention < query.mentions.size
  require every each in combinations { each.size == query.mentions.size }
  claim combinations.flat_map(each => extensions(query, step, each, rows)) == combinations.flat_map(
    each => extensions(query, step, each, rows.filter(row => step.lets_through(query, row)))
  )

  if combinations.last() is some(last) {
    filtering_first(query, step, combinations[..combinations.size - 1], rows)
    filtering_one(query, step, last, rows)
  }
}
