// Sources with no rows, for the tests of planning.
import ./queries { Query }
import ./sources { Source, Terms }
import ./stages { Stages }
import ./syntax

fn source(name: sources.Name, header: Str, terms: Terms) -> Source {
  sources.read_csv(name, header, terms).0
}

pub fn sample_stages(text: Str) -> Stages {
  rate_terms = Terms {
    lookups: [["postal", "trade"]],
    numbers: ["premium"],
    filterable: ["insurer"],
    batch_size: 2,
    charge: 0.25,
  }

  known = [
    source("clients", "name,broker,town,trade", Terms { lookups: [["broker"], ["name"]] }),
    source("towns", "town,postal", Terms { lookups: [["town"]], batch_size: 10, charge: 0.05 }),
    source("rates", "postal,trade,insurer,premium", rate_terms),
    source("trades", "trade,risk", Terms { numbers: ["risk"], charge: 9 }),
  ]

  stages.resolve(syntax.parse(text), known)
}

pub fn sample_query(text: Str) -> Query { sample_stages(text).plain }
