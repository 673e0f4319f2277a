// A whole query, as the stages that it runs in: its plain joins, and then each left join in turn.
// Each stage has a Query of its own, so an `on` can't supply or narrow an earlier stage.
import ./ordering { Need, Stuck, callable, usable_lookup }
import ./plans
import ./problems { Problem }
import ./queries { Query }
import ./scopes { Mention, NullTest, Output, Place, Rule, Whole, are_well_formed, place_text }
import ./sources { Filter, Source }
import ./syntax { Statement }
import ./values { Row }

// Both queries have the left-joined source, and all of those before it.
pub data LeftJoin {
  mention: Size,
  earlier: List<Size>,  // every mention before it
  on: List<Rule>,
  query: Query,                // with the rules of the `on` alone
  as_plain: Query,             // with those of the plain joins too, which may give it more filters
  null_tests: List<NullTest>,  // those that `where` has for this source
} where query.mentions.size == mention + 1

pub spec fn LeftJoin.source(self) -> Source { @query.mentions[@mention].source }

// `whole` is the query as it was written. The claims say that the stages have just its rules.
pub type Stages {
  pub readonly mentions: List<Mention>,
  pub readonly plain: Query,  // the query without its left joins
  pub readonly left_joins: List<LeftJoin>,
  pub readonly outputs: List<Output>,
  pub readonly whole: ProofOnly<Whole>,
}
  claim @mentions == @whole.mentions and @outputs == @whole.outputs
  claim @left_joins.size == @whole.left_ons.size
    and @plain.mentions.size + @left_joins.size == @mentions.size
  claim is_query_of(
    @plain,
    @whole,
    @plain.mentions.size,
    rules_before(@whole.rules, @plain.mentions.size),
  )
  claim every rule in @whole.rules {
    is_before(rule, @plain.mentions.size) or rule is :null_test(_)
  }
  claim every number, left in @left_joins { is_stage(left, @whole, number) }

// The rule names only the first `count` mentions.
spec fn is_before(rule: Rule, count: Int) -> Bool {
  match rule {
    :between(left, _, right) => left.mention < count and right.mention < count
    :on(place, _) => place.mention < count
    :null_test(test) => test.place.mention < count
  }
}

spec fn rules_before(rules: [Rule], count: Int) -> [Rule] {
  rules.filter(rule => is_before(rule, count))
}

// The query has the first `count` mentions, and these rules.
spec fn is_query_of(query: Query, whole: Whole, count: Int, rules: [Rule]) -> Bool {
  0 <= count <= whole.mentions.size
    and query.mentions == whole.mentions[..count]
    and identical(query.rules, rules)
}

spec fn is_stage(left: LeftJoin, whole: Whole, number: Int) -> Bool {
  on = whole.left_ons.get(number) else return false
  first = whole.mentions.size - whole.left_ons.size
  left.mention == first + number
    and (every at: Size { left.earlier.has(at) == (at < left.mention) })
    and identical(left.on, on)
    and is_query_of(left.query, whole, left.mention + 1, on)
    and is_query_of(left.as_plain, whole, left.mention + 1, rules_before(whole.rules, first) + on)
    and every test: NullTest {
      left.null_tests.has(test)
        == (test.place.mention == left.mention and whole.rules.has(:null_test(test)))
    }
}

// Returns the rule's column of the latest mention.
fn last_place(rule: Rule) -> Place {
  match rule {
    :between(left, _, right) => if left.mention < right.mention { right } else { left }
    :on(place, _) => place
    :null_test(test) => test.place
  }
}

// An `on` may name the first `count` mentions.
fn check_on(mentions: [Mention], rule: Rule, count: Size) {
  place = last_place(rule)
  if place.mention < count { return }
  fail Problem.invalid(
    "an \"on\" can't name {place_text(mentions, place)}, whose left join comes later"
  )
}

fn check_where(mentions: [Mention], rule: Rule, plain_count: Size) {
  place = last_place(rule)
  if place.mention < plain_count or rule is :null_test(_) { return }
  column = place_text(mentions, place)
  harm = "comparing {column} in \"where\" would drop the rows that its left join keeps"
  fail Problem.invalid("{harm}. Move the condition to the \"on\", or use \"join\"")
}

fn left_join(whole: Whole, plain_rules: [Rule], number: Size) -> LeftJoin {
  proved require number < whole.left_ons.size <= whole.mentions.size
  proved require are_well_formed(whole.mentions, whole.rules)
    and are_well_formed(whole.mentions, whole.left_ons[number])
  proved require identical(
    plain_rules,
    rules_before(whole.rules, whole.mentions.size - whole.left_ons.size),
  )
  claim if succeeds { is_stage(result, whole, number) }

  mention = whole.mentions.size - whole.left_ons.size + number
  (mentions, on) = (whole.mentions[..mention + 1], whole.left_ons[number])
  for rule in on { check_on(whole.mentions, rule, mentions.size) }
  LeftJoin {
    mention,
    earlier: List.filled_by(mention, at => at),
    on,
    query: Query(mentions, on),
    as_plain: Query(mentions, plain_rules + on),
    null_tests: queries.null_tests_of(whole.rules).filter(test => test.place.mention == mention),
  }
}

pub fn resolve(statement: Statement, known: [Source]) -> Stages {
  claim if succeeds { scopes.stands_for(result.whole, statement) }
  claim if succeeds {
    every mention in result.mentions { known.has(mention.source) }
  }

  whole = scopes.look_up(statement, known)
  plain_count = whole.mentions.size - whole.left_ons.size
  for at, rule in whole.rules {
    if at < statement.before_left_join {
      check_on(whole.mentions, rule, plain_count)
    } else {
      check_where(whole.mentions, rule, plain_count)
    }
  }

  plain_rules = whole.rules.filter(rule => last_place(rule).mention < plain_count)
  plain = Query(whole.mentions[..plain_count], plain_rules)
  left_joins = List.filled_by(whole.left_ons.size, number => left_join(whole, plain_rules, number))
  Stages {
    whole: proof_only(whole),
    mentions: whole.mentions,
    plain,
    left_joins,
    outputs: whole.outputs,
  }
}

// A left-joined source comes after all that its `on` may name, so no order could supply it more.
pub spec fn Stages.works(self, order: [Size]) -> Bool {
  ordering.works(@plain, order)
    and every left in @left_joins { callable(left.query, left.earlier, left.mention) }
}

// Adds the inputs that the left joins lack to those that the plain ones do.
fn Stages.stuck_for(self, take missing: List<Need>) -> Stuck {
  for left in @left_joins {
    reached = left.earlier.filter(at => not missing.any(need => need.mention == at))
    if usable_lookup(left.query, reached, left.mention) is not none { continue }
    missing += ordering.unmet_needs(left.query, reached)
      .filter(need => need.mention == left.mention)
  }

  Stuck { missing }
}

// Returns the usual order of the plain joins. The left joins follow it, as they're listed.
pub fn Stages.find_order(self) -> List<Size> {
  claim if succeeds { @works(result) and ordering.are_distinct(result) }
  claim if fails {
    every order: List<Size> { not @works(order) }
  }

  claim every other: List<Size> {
    if @works(other) and ordering.each_joined(@plain, other) {
      succeeds and ordering.each_joined(@plain, result)
    }
  }

  order = ordering.find_order(@plain) catch stuck { fail @stuck_for(stuck.missing) }
  for left in @left_joins {
    if usable_lookup(left.query, left.earlier, left.mention) is none { fail @stuck_for([]) }
  }

  order
}

// Returns none for a mention that isn't left-joined.
pub fn Stages.left_join_at(self, at: Size) -> read LeftJoin? {
  @left_joins.get(at - @plain.mentions.size)
}

// Returns a query whose rules every combination obeys, if it has one of the mention's rows.
spec fn Stages.query_for(self, at: Size) -> Query {
  if @left_joins.get(at - @plain.mentions.size) is some(left) { left.as_plain } else { @plain }
}

// The filters let through every row that the answer needs, for any mention of the source.
pub spec fn Stages.loses_nothing(self, source: Source, filters: [Filter]) -> Bool {
  opaque
  every at, mention in @mentions {
    if mention.source == source {
      every filter in filters { @can_filter(at, filter) }
    }
  }
}

spec fn Stages.can_filter(self, at: Size, filter: Filter) -> Bool {
  every rows: List<Row> {
    if at < @mentions.size and at < rows.size and @query_for(at).wants(rows) {
      @mentions[at].source.lets_through(rows[at], [filter])
    }
  }
}

fn Stages.filters_on(self, at: Size) -> List<Filter> {
  claim every filter: Filter {
    if result.has(filter) { @can_filter(at, filter) }
  } by {
    prove @query_for(at).mentions[at].source == @mentions[at].source
    plans.filter_loses_nothing(@query_for(at), at, filter)
  }

  left = @left_join_at(at) else return plans.filters_on(@plain, at)
  plans.filters_on(left.as_plain, at)
}

// All mentions of a source share its replies. So it's only sent the filters that they all have, or
// one could miss rows that another had filtered out. The keys have passed those on the inputs.
pub fn Stages.filters_to_send(self, at: Size, lookup: Size) -> List<Filter> {
  claim @loses_nothing(@mentions[at].source, result)

  source = @mentions[at].source
  var filters = @filters_on(at)
  filters.retain(
    filter => source.can_apply(filter) and not source.lookups[lookup].has(filter.column)
  )
  for other, mention in @mentions {
    if mention.source.name != source.name { continue }
    theirs = @filters_on(other)
    filters.retain(filter => theirs.has(filter))
  }

  filters
}
