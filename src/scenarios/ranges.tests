// Joins by comparisons, which put clients into bands of postal codes.
import server/scenarios { CommandResult, run_command }
import ../main { Sample, expect_silent, with_sources }

fn banded_clients() -> List<Sample> {
  clients = """
    name,broker,postal
    Ann,b1,105
    Bob,b1,0105.0
    Cy,b2,250
    Di,b2,
    Ed,b1,999
    "O'Neil, Flo",b1,200
    Gus,b3,105
    """

  zones = """
    zone,low,high,premium,was
    north,100,199,90,100
    =1+1,100,250,1000,1200
    dear,200,299,110,100
    empty,300,100,5,10
    open,900,,5,10
    """

  client_terms = "--lookup broker --lookup name --batch 2 --charge 0.005 --number postal"
  zone_terms = "--number low,high,premium,was --filter premium --charge 2"
  [
    Sample { name: "clients", csv: clients, terms: client_terms },
    Sample { name: "zones", csv: zones, terms: zone_terms },
  ]
}

const cheaper_bands =
  "join zones z on low <= postal and postal <= high and premium < was where broker in ('b1', 'b2')"

test "a source's listing marks a number that it can filter on as both" with scenarios {
  with_sources(banded_clients(), () => {
    listing = """
      clients: 7 rows
        columns: name, broker, postal (number)
        lookups: by broker, or by name
        a call takes up to 2 keys, and costs 0.005
      zones: 5 rows
        columns: zone, low (number), high (number), premium (number) (filter), was (number)
        lookups: with no input
        a call takes up to 1 key, and costs 2.00

      """

    expect run_command("s sources") == CommandResult { stdout: listing }
  })
}

test "a plan has each comparison as it's written, in the query's order" with scenarios {
  with_sources(banded_clients(), () => {
    plan = """
      1. clients c, by broker
         input: c.broker in ('b1', 'b2')
         a call takes up to 2 keys, and costs 0.005
      2. zones z, with no input
         planner filters: z.low <= c.postal
         planner filters: c.postal <= z.high
         planner filters: z.premium < z.was
         a call takes up to 1 key, and costs 2.00

      """

    query = "select * from clients c {cheaper_bands}\n"
    expect run_command("s explain -", input: query) == CommandResult { stdout: plan }

    // A comparison within a row keeps its place between two with an earlier source.
    mixed = query.replace("and postal <=", "and low < high and postal <=")
    expect run_command("s explain -", input: mixed).stdout
      == plan.replace("c.postal\n", "c.postal\n   planner filters: z.low < z.high\n")
  })
}

test "a left join on a range prints its cells as they are, even once its source is removed"
    with scenarios {
  query = "select name, zone, premium from clients c left {cheaper_bands}"
  rows = """
    name,zone,premium
    Ann,=1+1,1000
    Ann,north,90
    Bob,=1+1,1000
    Bob,north,90
    Cy,=1+1,1000
    Di,,
    Ed,,
    "O'Neil, Flo",=1+1,1000

    """

  journal = """
    > {query}
    1. clients by broker: ('b1') ('b2') -> 6 rows
    2. zones with no input -> 5 rows
    finished, 2 calls, 2.005

    """

  with_sources(banded_clients(), () => {
    first = run_command("s run bands \"{query}\"")
    expect first.exit_code == 0 and first.stdout == rows and first.stderr.ends_with(" 2.005\n")
    expect_silent("s remove zones")
    expect run_command("s run bands") == first
    expect run_command("s journal bands") == CommandResult { stdout: journal }
  })
}
