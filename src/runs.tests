// Compares whole runs with the model in run_model.tests, on small random stores and queries.
import io
import random { Rng }
import system { FakeDisk }
import ./bills
import ./journals { Start }
import ./opening
import ./random_worlds { random_counts, random_left_world, random_long_world, random_world }
import ./run_model {
  Turn, answer_of, is_answerable, no_match, paid_lookups, printed, refusal, rows_so_far, turns_of,
}
import ./sources { Charge, Terms }
import ./starts
import ./store { Store }
import ./worlds { Conditions, ModelLeftJoin, ModelNullTest, Spot, World }

with Fs, Disk, FileInfo, FileControl = FakeDisk.new()

fn answered(store: Store, text: Str, limit: Charge? = none) -> (List<List<Text>>, History) {
  var run = opening.open(store, "q", text, limit), rows = List<List<Text>>()
  stages = starts.stages_of(run.journal.history.start)
  join = run.answer(stages, false)
  join.each_row(stages.outputs, cells => rows.push(cells.map(cell => copy cell)))
  (rows, run.close())
}

fn order_of(start: Start) -> List<Int> { start.order.map(mention => Int(mention)) }

// Each turn has to ask for just the keys that it needs and that no earlier turn asked for, in the
// fewest calls.
fn check_calls(world: World, history: History) {
  (order, replies) = (order_of(history.start), history.replies.all)
  expect order.sorted() == List.filled_by(world.plain_count(), mention => Int(mention))

  var asked = Set<(Int, Int, List<Text>)>(), calls = 0, total = 0
  for Turn { source, lookup, keys } in turns_of(world, order) {
    model = world.sources[source]
    wanted = keys.filter(key => not asked.has((source, lookup, key)))

    var sent = List<List<Text>>()
    for reply in replies[calls..].first_items(wanted.size.ceil_div(model.batch)) {
      expect reply.source == "s{source}" and reply.lookup == lookup
      expect 1 <= reply.answers.size <= model.batch
      sent += reply.answers.map(answer => answer.key.map(value => "{value}"))
      calls += 1
      total += model.charge
    }

    expect sent.sorted() == wanted.sorted()
    for key in sent { asked.add((source, lookup, key)) }
  }

  expect calls == replies.size
  expect bills.bill(history.start.sources(), replies).total == total
}

// Stopped at any byte, a query gives the same rows, and ends with the very same journal.
fn check_resuming(folder: Path, query: Str, rows: List<List<Text>>, edit rng: Rng) {
  path: Path = "{folder}/queries/q.journal"
  whole = io.read(path)
  io.save(path, whole[..whole.size - rng.below(whole.size / 2)])
  expect answered(Store(folder), query).0 == rows
  expect io.read(path) == whole
}

// Starts the query again, and runs it with random limits and then with none. `whole` is the history
// of a run that had no limit, and `answer` has the model's combinations.
fn check_limits(world: World, folder: Path, whole: History, answer: [List<Int>], edit rng: Rng) {
  path: Path = "{folder}/queries/q.journal"
  journal = io.read(path)
  io.remove(path)

  charges = whole.replies.all.map(reply => world.sources[Int(reply.source[1] - '0')].charge)
  var made = 0
  for _ in 0..2 {
    limit = rng.below(charges.sum() + 1)
    while made < charges.size and (charges[made] == 0 or charges[..made + 1].sum() <= limit) {
      made += 1
    }

    paid = whole.replies.all[..made]
    (rows, history) = answered(Store(folder), whole.start.query, sources.Money.units(limit))
    expect history.replies.all == paid and history.is_finished == (made == charges.size)
    expect rows == rows_so_far(world, order_of(whole.start), paid, answer)
  }

  expect answered(Store(folder), whole.start.query).0 == printed(world, answer)
  expect io.read(path) == journal
}

// Leaves a finished query as a kill would have, and replaces or removes one of its sources. A run
// with a limit then has to print the rows so far, and add nothing to the journal.
fn check_changed_source(
  world: World,
  folder: Path,
  whole: History,
  answer: [List<Int>],
  edit rng: Rng,
) {
  (store, start) = (Store(folder), whole.start)
  path: Path = "{folder}/queries/q.journal"
  journal = io.read_text(path)
  made = rng.below(whole.replies.all.size + 1)
  kept = "{journal.lines()[..made + 1].join("\n")}\n"
  io.save(path, kept)

  name = start.editions[rng.below(start.editions.size)].source.name
  table = io.read("{folder}/sources/{name}.table")
  (source, rows) = sources.read_csv(name, "c0,c1,c2,c3\nnew,new,1,1", Terms {})
  if rng.below(2) == 0 { store.remove_source(name) } else { store.add_source(source, rows, true) }
  limit = sources.Money.units([0, 3, 9999][rng.below(3)])
  expect answered(store, start.query, limit).0
    == rows_so_far(world, order_of(start), whole.replies.all[..made], answer)
  expect answered(store, start.query) fails Problem.invalid(_)
  expect io.read_text(path) == kept

  io.save("{folder}/sources/{name}.table", table)
  _ = answered(store, start.query)
  expect io.read_text(path) == journal
}

// Returns the combinations that the query had, or none if it was unanswerable.
fn check_world(seed: u64, draw: fn(edit Rng) -> World) -> List<List<Int>>? {
  var rng = random.new(seed)
  world = draw(edit rng)
  folder: Path = "./w{seed}"
  store = Store(folder)
  world.fill(store, edit rng)
  query = world.query(edit rng)
  if not is_answerable(world) {
    _ = answered(store, query) catch Problem.unanswerable(message) {
      expect message == refusal(world)
      return none
    }

    panic("it was answered, though no ordering works")
  }

  answer = answer_of(world)
  (rows, history) = answered(store, query)
  expect rows == printed(world, answer)
  expect history.start.order
    == starts.plan(store, world.without_left_joins().query(edit rng)).start.order
  check_calls(world, history)
  check_resuming(folder, query, rows, edit rng)
  check_limits(world, folder, history, answer, edit rng)
  check_changed_source(world, folder, history, answer, edit rng)
  answer
}

test "random queries agree with the model" (seed: u64) { _ = check_world(seed, random_world) }

test "these seeds reach unanswerable queries, empty answers and others" {
  set_time_limit(120s)
  outcomes = List.filled_by(600, seed => check_world(u64(seed), random_world)?.size)
  expect outcomes.count(rows => rows is none) >= 100
  expect outcomes.count(rows => rows == 0) >= 60
  expect outcomes.count(rows => (rows else 0) > 1) >= 60
}

test "random left joins agree with the model" (seed: u64) {
  _ = check_world(seed, random_left_world)
}

fn is_partly_matched(answer: [List<Int>]) -> Bool {
  0 < answer.count(chosen => chosen.has(no_match)) < answer.size
}

test "these seeds reach left joins that are unanswerable, and that match only some rows" {
  set_time_limit(120s)
  outcomes = List.filled_by(1500, seed => check_world(u64(seed), random_left_world))
  expect outcomes.count(answer => answer is none) >= 150
  expect outcomes.count(answer => answer is some(found) and is_partly_matched(found)) >= 100
}

test "random joins of longer tables by comparisons agree with the model" (seed: u64) {
  set_time_limit(120s)
  var rng = random.new(seed)
  drawn = random_long_world(edit rng)
  store = Store("./w{seed}")
  drawn.fill(store, edit rng)

  unmatched = ModelNullTest { spot: Spot { mention: 1, column: 0 }, is_null: true }
  where_tests = List.filled(rng.below(2), unmatched)
  left = ModelLeftJoin { mention: 1, on: drawn.plain, where_tests }
  for world in [drawn, World { ..drawn, plain: Conditions {}, left_joins: [left] }] {
    expect answered(store, world.query(edit rng)).0 == printed(world, answer_of(world))
    store.forget_query("q")
  }
}

// Returns whether the counts changed the order.
fn check_misleading_counts(seed: u64) -> Bool {
  var rng = random.new(seed)
  world = random_world(edit rng)
  if not is_answerable(world) { return false }
  store = Store("./w{seed}")
  world.fill(store, edit rng)
  planned = starts.plan(store, world.query(edit rng))
  usual = planned.start
  counted = Map.of(usual.sources(), source => (source.name, random_counts(edit rng)))
  order = starts.workable_order(starts.stages_of(usual), counted)
  if order == usual.order { return false }

  expect paid_lookups(world, order) == paid_lookups(world, usual.order)
  _ = store.open_journal("q", () => Start(usual.query, usual.editions, order)).close()
  (rows, history) = answered(store, usual.query)
  expect rows == printed(world, answer_of(world)) and history.start.order == order
  check_calls(world, history)
  true
}

test "whatever the counts are, the rows are the same and no paid source changes its lookup" {
  set_time_limit(120s)
  expect List.filled_by(3000, seed => check_misleading_counts(u64(seed))).count(moved => moved)
    >= 60
}

// Runs a query from a journal that no run would have written, though its checksums are right.
fn answered_from(order: [Size], is_finished: Bool) -> List<List<Text>> {
  store = Store("./forged")
  (source, rows) = sources.read_csv("s", "c\n1\n", Terms {})
  store.add_source(source, rows, false)
  planned = starts.plan(store, "select * from s a, s b")
  start = planned.start
  var journal = store.open_journal("q", () => Start(start.query, start.editions, order))
  if is_finished { journal.finish() }
  _ = journal.close()
  answered(store, start.query).0
}

test "a journal's order is followed" { expect answered_from([1, 0], false) == [["1", "1"]] }

test "an order that leaves out a source, or repeats one, is damage" {
  orders: List<List<Size>> = [[], [1], [0, 0], [0, 1, 0]]
  expect answered_from(orders[each(0..orders.size)], false) fails Problem.damaged(_)
}

test "a finished journal that lacks a reply is damaged" {
  expect answered_from([0, 1], true) fails Problem.damaged(_)
}
