// A whole query, as the stages that it runs in.
import ./plans
import ./queries { Query }
import ./scopes { Mention, Output, Whole, is_wanted }
import ./sources { Filter, Source }
import ./syntax { Statement }
import ./values { Row }

// `whole` is the query as it was written.
pub type Stages {
  pub readonly mentions: List<Mention>,
  pub readonly plain: Query,
  pub readonly outputs: List<Output>,
  pub readonly whole: ProofOnly<Whole>,
}
  claim @mentions == @whole.mentions and @outputs == @whole.outputs
  claim @plain.scope.mentions == @mentions and identical(@plain.scope.rules, @whole.rules)

pub fn resolve(statement: Statement, known: [Source]) -> Stages {
  claim if succeeds { scopes.stands_for(result.whole, statement) }
  claim if succeeds {
    every mention in result.mentions { known.has(mention.source) }
  }

  whole = scopes.look_up(statement, known)
  plain = Query(whole.mentions, whole.rules)
  Stages { whole: proof_only(whole), mentions: whole.mentions, plain, outputs: whole.outputs }
}

// The filters let through every row that the answer needs, for any mention of the source.
pub spec fn Stages.loses_nothing(self, source: Source, filters: [Filter]) -> Bool {
  opaque
  every at, mention in @mentions {
    if mention.source == source {
      every filter in filters { @can_filter(at, filter) }
    }
  }
}

spec fn Stages.can_filter(self, at: Size, filter: Filter) -> Bool {
  every rows: List<Row> {
    if at < @mentions.size and at < rows.size and is_wanted(@plain.scope, rows) {
      @mentions[at].source.lets_through(rows[at], [filter])
    }
  }
}

fn Stages.filters_on(self, at: Size) -> List<Filter> {
  claim every filter: Filter {
    if result.has(filter) { @can_filter(at, filter) }
  } by {
    plans.filter_loses_nothing(@plain, at, filter)
  }

  plans.filters_on(@plain, at)
}

// All mentions of a source share its replies. So it's only sent the filters that they all have, or
// one could miss rows that another had filtered out. The keys have passed those on the inputs.
pub fn Stages.filters_to_send(self, at: Size, lookup: Size) -> List<Filter> {
  claim @loses_nothing(@mentions[at].source, result)

  source = @mentions[at].source
  var filters = @filters_on(at)
  filters.retain(
    filter => source.can_apply(filter) and not source.lookups[lookup].has(filter.column)
  )
  for other, mention in @mentions {
    if mention.source.name != source.name { continue }
    theirs = @filters_on(other)
    filters.retain(filter => theirs.has(filter))
  }

  filters
}
