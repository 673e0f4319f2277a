// Turns terms and text into a query, for the tests of planning, which need no store.
import ./queries { Query }
import ./sources { Name, Source, Terms }
import ./stages { Stages }
import ./syntax
import ./values { Row }

// A source as `add` is given it. Most tests need only the first line of its CSV.
pub data Declared { name: Name, csv: Text, terms: Terms }

pub fn Declared.new(take name: Name, take csv: Text, take terms: Terms) -> Declared {
  Declared { name, csv, terms }
}

pub fn Declared.read(self) -> (Source, List<Row>) { sources.read_csv(@name, @csv, @terms) }

pub fn stages_over(declared: [Declared], text: Str) -> Stages {
  stages.resolve(syntax.parse(text), declared.map(each => each.read().0))
}

// Looks the query up among four sources that have no rows.
pub fn sample_stages(text: Str) -> Stages {
  rate_terms = Terms {
    lookups: [["postal", "trade"]],
    numbers: ["premium"],
    filterable: ["insurer"],
    batch_size: 2,
    charge: 0.25,
  }

  declared = [
    Declared("clients", "name,broker,town,trade", Terms { lookups: [["broker"], ["name"]] }),
    Declared("towns", "town,postal", Terms { lookups: [["town"]], batch_size: 10, charge: 0.05 }),
    Declared("rates", "postal,trade,insurer,premium", rate_terms),
    Declared("trades", "trade,risk", Terms { numbers: ["risk"], charge: 9 }),
  ]

  stages_over(declared, text)
}

pub fn sample_query(text: Str) -> Query { sample_stages(text).plain }
