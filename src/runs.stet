// Runs a query. There's no separate way to resume one: it's run from the top, and whatever its
// journal has already answered isn't requested. A run that's stopped, by its limit or by a source
// that has changed, still takes every turn, with just the replies that it has.
import ./answers { Progress, is_answer, is_right, is_trail, is_whole_answer }
import ./budgets { Budget, billed, would_overspend }
import ./calls
import ./gates
import ./joins { Join }
import ./journals { History, Journal }
import ./ordering
import ./plans { Step }
import ./problems { Problem }
import ./replies
import ./reports
import ./sources { Key, Name }
import ./stages { Stages }
import ./tables { Table }
import ./values { Row }

// It has no open tables if its query is finished or a source has changed, since it makes no call.
pub type Run {
  pub readonly journal: Journal,
  pub readonly budget: Budget,
  open_tables: List<Table>,
}
  // No paid call takes the bill above the limit.
  claim every method { @budget.limit == old @budget.limit }
  claim every method {
    before calls.call_and_record(journal, table, _, _) {
      not would_overspend(old @budget.limit, journal.history, table.source)
    }
  }

  // Once a call is refused, no other is made.
  claim every method {
    before Table.call(_, _) { not Budget.spend returned false }
  }
  claim every method {
    if Budget.spend returned false { @budget.is_stopped() }
  }

  // A stopped run and a finished query make no call, and stay as they are.
  claim every method {
    if (old @budget).is_stopped() { Table.call never called and @budget.is_stopped() }
  }
  claim every method {
    if old @journal.history.is_finished { Table.call never called and @journal.history.is_finished }
  }

pub fn Run.new(take journal: Journal, take budget: Budget, take open_tables: List<Table>) -> Run {
  Run { journal, budget, open_tables }
}

// The rows that a journal has for some keys, and those of the keys that it has no answer for.
data Journaled { rows: List<Row>, unanswered: List<Key> }

fn journaled_rows(journal: Journal, source: Name, lookup: Size, keys: [Key]) -> Journaled {
  claim result.rows == journal.history.replies.rows_for_all(source, lookup, keys)
  claim result.unanswered
    == keys.filter(key => not replies.is_answered(journal.history.replies.all, source, lookup, key))

  var rows = List<Row>(), unanswered = List<Key>()
  for key in keys {
    match journal.history.replies.rows(source, lookup, key) {
      some(answer) => rows.extend(answer)
      none => unanswered.push(key)
    }
  }

  Journaled { rows, unanswered }
}

spec fn Run.is_ready_for(self, stages: Stages) -> Bool {
  @journal.is_saved()
    and @budget.spent == billed(@journal.history)
    and not (@budget.is_stopped() and @journal.history.is_finished)
    and every mention in stages.mentions { @journal.history.start.has_source(mention.source) }
}

spec fn Run.progress(self) -> Progress {
  Progress { replies: @journal.history.replies, is_stopped: @budget.is_stopped() }
}

// The join is what the turns of these mentions should leave.
spec fn Run.has_joined(self, called: [Size], join: Join) -> Bool {
  is_right(join, called, @journal.history.replies.all, @budget.is_stopped())
}

// Returns the rows that the step's source has for the keys, after any calls that are still needed.
// Only a stopped run leaves a key unanswered.
fn Run.ask(edit self, stages: Stages, step: Step, keys: [Key], is_traced: Bool) -> Journaled {
  proved require @is_ready_for(stages) and step.mention < stages.mentions.size
  proved require stages.mentions[step.mention].source.lookups.get(step.lookup) is some(inputs)
    and every key in keys { key.size == inputs.size }
  spec name = stages.mentions[step.mention].source.name
  claim @journal.history.start == old @journal.history.start
  claim if succeeds {
    @is_ready_for(stages)
      and (old @journal.history.replies.all).is_prefix_of(@journal.history.replies.all)
      and result.rows == @journal.history.replies.rows_for_all(name, step.lookup, keys)
      and (@budget.is_stopped() or result.unanswered.is_empty())
      and every key in keys {
        result.unanswered.has(key)
          or replies.is_answered(@journal.history.replies.all, name, step.lookup, key)
      }
  }

  claim before calls.fetch(journal, _, table, lookup, asked, filters, _) {
    journal.history.start == old @journal.history.start
      and journal.history.replies.all == old @journal.history.replies.all
      and table.source == stages.mentions[step.mention].source
      and lookup == step.lookup
      and asked == keys
      and stages.loses_nothing(table.source, filters)
  }

  source = stages.mentions[step.mention].source
  if not @journal.history.is_finished and not @budget.is_stopped() {
    table = @open_tables.first_where(table => table.source == source)
      else panic("the same edition has the same terms")
    filters = stages.filters_to_send(step.mention, step.lookup)
    calls.fetch(edit @journal, edit @budget, table, step.lookup, keys, filters, is_traced)
  }

  found = journaled_rows(@journal, source.name, step.lookup, keys)
  if not found.unanswered.is_empty() and not @budget.is_stopped() {
    fail journals.damage(@journal.name())
  }

  found
}

// Takes one turn of the plain joins.
fn Run.join_next(
  edit self,
  stages: Stages,
  order: [Size],
  turn: Size,
  edit join: Join,
  is_traced: Bool,
) {
  proved require @is_ready_for(stages) and identical(join.query, stages.plain)
  proved require order == @journal.history.start.order
    and ordering.has_each_once(stages.plain, order)
  proved require turn < order.size and @has_joined(order[..turn], join)
  claim @journal.history.start == old @journal.history.start and identical(join.query, stages.plain)
  claim if succeeds {
    @is_ready_for(stages) and @has_joined(order[..turn + 1], join)
  }

  claim before calls.fetch(journal, _, table, lookup, keys, filters, _) {
    history = journal.history
    answers.are_needed(
      stages.plain, history.replies.all, history.start.order, table.source, lookup, keys,
    ) and stages.loses_nothing(table.source, filters)
  }

  step = plans.step(stages.plain, order[..turn], order[turn])
  keys = join.keys(step)
  proof answers.turn_asks_rightly(join, order, turn, step, keys, @progress())
  Journaled { rows, .. } = @ask(stages, step, keys, is_traced)
  join.add(step, rows)

  spec then = (old self).progress()
  proof answers.turn_keeps_it_right(old join, join, order[..turn], step, keys, then, @progress())
}

// Joins the sources that aren't left-joined, in the order that the query started with.
fn Run.join_plain(edit self, stages: Stages, is_traced: Bool) -> Join {
  proved require @is_ready_for(stages)
  claim if succeeds { @is_ready_for(stages) }
  claim if succeeds {
    is_answer(
      result.combinations(),
      stages.plain,
      @journal.history.replies.all,
      @budget.is_stopped(),
    )
  }

  order = @journal.history.start.order
  if not ordering.has_each_once(stages.plain, order) { fail journals.damage(@journal.name()) }

  var join = Join(stages.plain)
  for turn in 0..order.size {
    // The join is right after each turn, so the last one leaves the answer.
    invariant @has_joined(order[..turn], join)
    invariant if Budget.spend returned false { @budget.is_stopped() }
    invariant if (old @budget).is_stopped() { @budget.is_stopped() }

    @join_next(stages, order, turn, edit join, is_traced)
  }

  proof answers.last_turn_is_the_answer(join, order, @progress())
  join
}

// Takes the turn of one of the left joins.
fn Run.join_left(edit self, stages: Stages, number: Size, edit join: Join, is_traced: Bool) {
  proved require @is_ready_for(stages) and number < stages.left_joins.size
  proved require identical(join.query, stages.left_joins[number].query)
  claim if succeeds { @is_ready_for(stages) }
  claim if succeeds {
    all = @journal.history.replies.all
    (old @journal.history.replies.all).is_prefix_of(all)
      and answers.is_left_join(
        stages.left_joins[number],
        (old join).combinations(),
        join.combinations(),
        all,
        @budget.is_stopped(),
      )
  }

  claim before calls.fetch(_, _, table, lookup, keys, filters, _) {
    left = stages.left_joins[number]
    table.source == left.source()
      and ordering.lookup_after(left.query, left.earlier, left.mention) == lookup
      and answers.are_needed_by_on(left, (old join).combinations(), lookup, keys)
      and stages.loses_nothing(table.source, filters)
  }

  left = stages.left_joins[number]
  step = plans.step(left.query, left.earlier, left.mention)
  gate = gates.gate(left.query, left.earlier)
  keys = join.keys(step, gate)
  proof answers.left_turn_asks_rightly(left, join, step, gate, keys)
  Journaled { rows, unanswered } = @ask(stages, step, keys, is_traced)
  join.add_left(step, gate, left.null_tests, rows, unanswered)

  spec after = join.combinations()
  proof answers.left_turn_is_right(left, old join, after, step, gate, keys, unanswered, @progress())
}

// Makes the calls that the query still needs, and returns its answer. If the run is stopped, this
// returns the part of the answer that's known, and the query stays unfinished.
pub fn Run.answer(edit self, stages: Stages, is_traced: Bool) -> Join {
  proved require @is_ready_for(stages)
  claim if succeeds {
    @journal.is_saved() and @journal.history.is_finished != @budget.is_stopped()
  }

  claim if succeeds and @budget.stop is some(:at_limit(source)) {
    would_overspend(old @budget.limit, @journal.history, source)
  }

  claim if succeeds {
    is_whole_answer(
      result.combinations(),
      stages,
      @journal.history.replies.all,
      @budget.is_stopped(),
    )
  }

  // These two claim that each key they send is needed.
  claim never uses calls.fetch except [Run.join_next, Run.join_left]
  claim before calls.fetch(_, _, table, _, _, filters, _) {
    stages.loses_nothing(table.source, filters)
  }

  var join = @join_plain(stages, is_traced)
  spec var results: [[[Row]]] = [join.combinations()]
  for number, left in stages.left_joins {
    // Each stage so far has made the right combinations from those of the one before it.
    invariant is_trail(results, stages, @journal.history.replies.all, @budget.is_stopped())
    invariant results.size == number + 1 and results[number] == join.combinations()
    invariant if Budget.spend returned false { @budget.is_stopped() }

    spec then = @progress()
    join = join.widen(left.query)
    @join_left(stages, number, edit join, is_traced)
    proof answers.trail_goes_on(results, join.combinations(), stages, then, @progress())
    spec results += [join.combinations()]
  }

  if not @budget.is_stopped() { @journal.finish() }
  join
}

// Returns none if the run didn't have to stop.
pub fn Run.why_stopped(self) -> Problem? {
  match try @budget.stop {
    :at_limit(next) =>
      :stopped(reports.limit_text(@budget.limit else panic("it has reached its limit"), next))
    :changed(source) => :invalid(reports.change_text(source))
  }
}

pub fn Run.close(take self) -> History { (take @journal).close() }
