// How the sources' sizes and prices decide a run's order, and so its bill.
import codec
import server/scenarios { run_command, write_file }
import ../main { Sample, expect_silent, with_sources }
import ./fixtures { home_rate_terms, homeowners, uncounted_table }

const shops_and_depots = """
  select name, a.premium as shop, b.premium as depot from clients c, towns t, rates a, rates b
  where t.town = c.town and a.postal = t.postal and a.trade = c.trade
  and b.postal = t.depot and b.trade = c.trade
  """

const smith_rates = "p499,smith,900\np500,smith,950\n"

// Nearly all of the clients and the rates are for bakers, and the rates need no input.
fn bakers() -> List<Sample> {
  var clients = "name,town,trade\n", rates = "postal,trade,premium\n"
  for n in 1..=500 {
    clients += "c{n},t{n},{if n < 499 { "baker" } else { "smith" }}\n"
    rates += "p{n},baker,{100 + n}\n"
  }

  towns = "town,postal,depot\nt1,p1,p2\nt2,p2,p500\nt499,p499,p500\nt500,p500,p1\n"
  [
    Sample { name: "clients", csv: clients },
    Sample { name: "towns", csv: towns, terms: "--lookup town --batch 50 --charge 0.10" },
    Sample { name: "rates", csv: rates + smith_rates, terms: "--number premium" },
  ]
}

// Returns the sources in the order that `explain` prints them.
fn explained_order(query: Str) -> Text {
  lines = run_command("s explain -", input: query).stdout.lines().map(line => copy line)
  lines.filter(line => not line.starts_with(" ")).map(line => copy line.cut(',').0).join(" ")
}

test "sources aren't joined early on a column with few values" with scenarios {
  with_sources(bakers(), () => {
    expect explained_order(shops_and_depots) == "1. clients c 2. towns t 3. rates a 4. rates b"
    expect run_command("s run wide -", input: shops_and_depots).stdout
      == "name,shop,depot\nc1,101,102\nc2,102,600\nc499,900,950\n"
    expect run_command("s bill wide").stdout == """
      source   calls  keys  rows  charge
      clients      1     1   500    0.00
      towns       10   500     4    1.00
      rates        1     1   502    0.00
      total                         1.00

      """
  })
}

test "a left join doesn't change the order, even if its source has no counts" with scenarios {
  with_sources(bakers(), () => {
    expect_silent("s add depots towns.csv --lookup town --batch 50 --charge 0.10")
    write_file("s/sources/towns.table", codec.from_base64(uncounted_table) else panic("it's valid"))
    query = shops_and_depots
      .replace("towns t", "depots t")
      .replace("where", "left join towns x on x.town = c.town where")
    expect explained_order(query) == "1. clients c 2. depots t 3. rates a 4. rates b 5. towns x"
  })
}

test "a join that's small still goes before a paid source" with scenarios {
  with_sources(bakers(), () => {
    write_file("smiths.csv", "postal,trade,premium\n{smith_rates}")
    expect_silent("s add rates smiths.csv --number premium --replace")
    expect run_command("s run narrow -", input: shops_and_depots).stdout
      == "name,shop,depot\nc499,900,950\n"
    expect run_command("s bill narrow").stdout == """
      source   calls  keys  rows  charge
      clients      1     1   500    0.00
      towns        1     2     2    0.10
      rates        1     1     2    0.00
      total                         0.10

      """
  })
}

test "a tie in size goes to the cheap source, which is usually earlier" with scenarios {
  query = """
    select c.name, premium from clients c, homes h, rates r, clients x, clients y
    where c.broker = 'b1' and h.name = c.name and r.postal = c.postal
    and x.name = h.left_of and x.trade = c.trade and y.name = h.right_of and y.trade = c.trade
    """

  with_sources(homeowners(), () => {
    result = run_command("s run tie - --limit 2.78", input: query)
    expect result.exit_code == 0 and result.stdout == "name,premium\nc160,260\nc40,140\n"
    expect result.stderr.ends_with(" 2.78\n")
  })
}

test "a source isn't taken for free because of a lookup that it won't use" with scenarios {
  query = """
    select c.name, premium from clients c, rates r, homes h
    where region = 'n' and r.postal = c.postal and h.name = c.name
    """

  with_sources(homeowners(), () => {
    if each(false, true) {
      expect_silent("s add rates rates.csv {home_rate_terms.replace("region", "''")} --replace")
    }

    result = run_command("s run keyed - --limit 8.33", input: query)
    expect result.exit_code == 0 and result.stderr.ends_with(" 8.33\n")
    expect result.stdout == "name,premium\nc0,100\nc120,220\nc160,260\nc200,300\nc40,140\nc80,180\n"
  })
}
