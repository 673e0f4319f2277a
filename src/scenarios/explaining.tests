// The plans that `explain` prints, and its refusals.
import server/scenarios { run_command }
import ../main { refusal, with_sources }
import ./fixtures { missing_inputs, quote_tables, quotes, unanswerable }

test "a plan says where each input comes from, and who applies each filter" with scenarios {
  with_sources(quote_tables, () => {
    query = "{quotes} and r.trade != 'it''s' and premium < 500.0 and insurer != name"
    expect run_command("s explain -", input: query).stdout == """
      1. clients c, by broker
         input: c.broker = 'b1'
         source filters: c.trade != 'it''s'
         a call takes up to 1 key, and costs 0.00
      2. towns t, by town
         input: t.town = c.town
         a call takes up to 10 keys, and costs 0.005
      3. rates r, by postal and trade
         input: r.postal = t.postal
         input: r.trade = c.trade
         planner filters: r.premium < 500
         planner filters: r.insurer != c.name
         a call takes up to 2 keys, and costs 0.25

      """
  })
}

test "a source that's mentioned twice is sent only the filters that both have" with scenarios {
  with_sources(quote_tables, () => {
    query = """
      select * from clients, clients b where clients.name in ('Ann', 'Cy') and b.town = clients.town
      and b.broker = clients.broker and b.trade < 'x' and clients.trade < 'x' and b.trade > 'c'
      """

    expect run_command("s explain -", input: query).stdout == """
      1. clients, by name
         input: clients.name in ('Ann', 'Cy')
         source filters: clients.trade < 'x'
         a call takes up to 1 key, and costs 0.00
      2. clients b, by broker
         input: b.broker = clients.broker
         source filters: b.trade < 'x'
         planner filters: b.trade > 'c'
         planner filters: b.town = clients.town
         a call takes up to 1 key, and costs 0.00

      """
  })
}

test "a plan shows inputs that are equated, and a list that's only a filter" with scenarios {
  with_sources(quote_tables, () => {
    query = "select * from rates where postal = trade and trade = 'x' and premium in (1.50, 2)"
    expect run_command("s explain -", input: query).stdout == """
      1. rates, by postal and trade
         input: rates.postal = 'x'
         input: rates.trade = rates.postal
         planner filters: rates.premium in (1.5, 2)
         planner filters: rates.postal = rates.trade
         a call takes up to 2 keys, and costs 0.25

      """
  })
}

test "a null test supplies no input, and isn't sent to a source" with scenarios {
  with_sources(quote_tables, () => {
    query = "select * from clients where broker is not null and trade is null"
    expect run_command("s explain -", input: query).exit_code == 1
    expect run_command("s explain -", input: "{query} and name = 'Ed'").stdout == """
      1. clients, by name
         input: clients.name = 'Ed'
         planner filters: clients.broker is not null
         planner filters: clients.trade is null
         a call takes up to 1 key, and costs 0.00

      """
  })
}

test "a quoted source's name can't be a path" with scenarios {
  with_sources(quote_tables, () => {
    expect run_command("s explain -", input: `select * from "../sources/rates"`)
      == refusal(2, `there's no source "../sources/rates"`)
  })
}

test "an unanswerable query names the inputs that nothing supplies" with scenarios {
  with_sources(quote_tables, () => {
    expect run_command("s explain -", input: unanswerable) == refusal(1, missing_inputs)
    expect run_command("s explain 'select * from zones'")
      == refusal(2, "there's no source \"zones\"")
  })
}
