import random { Rng }
import ./scopes { Place }
import ./values { Comparison, Kind }

const kinds: List<Kind> = [:number, :number, :text, :text]

// Cells are often equal, and some are blank or spell a number in a second way.
fn random_cell(edit rng: Rng, spread: Int) -> Text {
  if rng.below(20) == 0 { return "" }
  "{rng.below(spread) - spread / 4}{["", "", ".0", ".5"][rng.below(4)]}"
}

test "a search finds just what trying every row does" (seed: u64) {
  var rng = random.new(seed)
  spread = [1, 4, 30, 1000][rng.below(4)]
  rows = List.filled_by(1 + rng.below(200), _ => kinds.map(_ => random_cell(edit rng, spread)))
  bounds = List.filled_by(1 + rng.below(4), _ => {
    column = rng.below(kinds.size)
    comparison = Comparison.all[rng.below(6)]
    Bound { column, kind: kinds[column], comparison, earlier: Place { mention: 0, column } }
  })

  all: List<Size> = List.filled_by(rows.size, at => at)
  positions = all.filter(at => at == 0 or rng.below(4) > 0)
  tree = Tree(rows, bounds, positions)
  for _ in 0..20 {
    texts = bounds.map(_ => random_cell(edit rng, spread))
    cells = texts.map(text => text[..])
    expected = positions.filter(at => is_within(rows[at], bounds, cells))
    expect tree.matches(rows, bounds, cells) == expected
    expect tree.has_match(rows, bounds, cells) != expected.is_empty()
  }
}
