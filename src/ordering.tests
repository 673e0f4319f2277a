import ./samples { sample_query }

fn order_of(from_and_where: Str) -> Text {
  query = sample_query("select * from {from_and_where}")
  order = find_order(query) catch stuck {
    inputs = stuck.missing.map(need => query.mentions[need.mention].column_text(need.column))
    return "needs {inputs.join(" ")}"
  }

  order.map(at => query.mentions[at].alias).join(" ")
}

const chain = "r.postal = t.postal and r.trade = c.trade and t.town = c.town"

test "sources are called in the order that supplies their inputs" {
  expect order_of("rates r, towns t, clients c where {chain} and broker = 'b1'") == "c t r"
  expect order_of("rates r, towns t, clients c where {chain} and name in ('Ann')") == "c t r"
}

test "a source can't be called without every input of one lookup" {
  expect order_of("rates r, towns t, clients c where {chain}")
    == "needs r.postal r.trade t.town c.broker c.name"
  expect order_of("rates r, towns t, clients c where {chain} and c.town = 'Alton'")
    == "needs r.trade c.broker c.name"
  expect order_of("clients where broker >= 'b1' and broker <= 'b1'")
    == "needs clients.broker clients.name"
  expect order_of("towns a, towns b where a.town = b.postal and b.town = a.postal")
    == "needs a.town b.town"
}

test "of the sources that are ready, a joined one goes first, and then the cheapest" {
  ready = "r.postal = '1' and r.trade = c.trade and t.town = c.town and broker = 'b1'"
  expect order_of("rates r, towns t, clients c where {ready}") == "c t r"
  expect order_of("rates r, clients c, towns t, trades x where {ready}") == "c t r x"
  expect order_of("rates r, clients c, towns t, trades x where {ready} and x.trade = c.trade")
    == "c x t r"
}

test "two sources aren't paired row by row, if a third could be called between them" {
  links = "t.town = c.town and t.postal = x.trade and broker = 'b1'"
  expect order_of("trades x, clients c, towns t where {links}") == "c t x"

  // One that no order could join keeps its place, since nothing is paid for if it has no rows.
  expect order_of("trades y, trades x, clients c, towns t where {links}") == "y c t x"
}
